import random
import ./difference
import ./page { blank_page }
import ./samples { Scribble, performed, sample_leaf, sample_operation, scribbled }

fn noise() -> Page {
  var page = blank_page, rng = random.new(1)
  page.copy_from(rng.bytes(page_size))
  page
}

test "a shift is one move, and the byte that it made room for" {
  after = scribbled(noise(), [:move(10, 11, 60), :set(10, 7)])
  expect describe(noise(), after) == [10, 2, 7, 0, 121, 10]
  expect describe(after, after).is_empty()
}

test "two ranges can swap places" {
  var after = noise()
  after[..2000].rotate_left(700)
  edits = describe(noise(), after)
  expect replay(edits, noise()) == after and edits.size <= 10
}

test "moves replay to the new page" (scribbles: List<Scribble>) {
  before = each(sample_leaf(), noise(), blank_page)
  after = scribbled(before, scribbles)
  expect replay(describe(before, after), before) == after
}

test "moves describe a shift of slots or of cells in far fewer bytes than a difference" {
  after = performed(sample_operation(each(:insert, :compact)), sample_leaf())
  expect 2 * describe(sample_leaf(), after).size < difference.describe(sample_leaf(), after).size
}

test "a move from or to outside the page is refused" {
  expect replay([0, 3, 0xef, 0x1f], noise())[0] == noise()[page_size - 1]
  expect replay([0, 5, 0xef, 0x1f], noise()) fails Malformed {}
  expect replay([0xef, 0x1f, 5, 0], noise()) fails Malformed {}
}
