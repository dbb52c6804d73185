// Describes a change by the whole new page, so that replay needs nothing of the old one.
//
// An image leaves out the page's longest run of zeros. It's the offset of that run (2 bytes), and
// then all the other bytes.

must not panic

import ./page { Page, blank_page, page_size }

type Offset = Int where 0 <= it <= page_size

pub fn describe(page: Page) -> List<u8> {
  // Every page has an image that restores it, so every change can be logged.
  claim replay(result) == page
  claim result.size <= page_size + 2

  start = longest_zero_run(page)
  end = start + page[start..].common_prefix(blank_page).size
  var image = List<u8>()
  image.put_le16(u16(start))
  image.extend(page[..start])
  image.extend(page[end..])
  image
}

pub fn replay(image: [u8]) -> Page? {
  start = Int(try image.le16(0))
  kept = image[2..]
  if start > kept.size or kept.size > page_size { return none }

  var page = blank_page
  page[..start].copy_from(kept[..start])
  page[page_size - (kept.size - start)..].copy_from(kept[start..])
  page
}

// Returns where the run starts. Runs are compared by their whole words, which is close enough.
fn longest_zero_run(page: Page) -> Offset {
  var best_start = 0, best_size = 0, start = 0
  for word in 0..page_size / 8 {
    end = 8 * word + 8
    if page.load_le64(8 * word) != 0 {
      start = end
    } else if end - start > best_size {
      (best_start, best_size) = (start, end - start)
    }
  }

  while best_start > 0 and page[best_start - 1] == 0 { best_start -= 1 }
  best_start
}

test "an image leaves out the longest run of zeros" {
  var page = blank_page
  page[..3].copy_from([1, 0, 2])
  page[page_size - 1] = 3
  expect describe(page) == [3, 0, 1, 0, 2, 3]
  expect replay([3, 0, 1, 0, 2, 3]) == page
  expect describe(blank_page) == [0, 0]
  expect describe([9; page_size]).size == page_size + 2
}

test "an image that doesn't fit a page is refused" {
  expect replay([0]) is none and replay([2, 0, 1]) is none
  expect replay([0; page_size + 3]) is none
}
