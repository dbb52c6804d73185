import ./sample_logs { sample_header }

test "a log that's cut inside its header is refused" {
  log = sample_header().encode()
  for size in 0..log.size { expect parse(log[..size]) fails Damaged { .. } }
}
