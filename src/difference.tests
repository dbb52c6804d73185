import ./page { blank_page }
import ./samples { Scribble, sample_leaf, scribbled }

test "changes that are close together share a patch" {
  var after = blank_page
  after[5..13].copy_from([1, 0, 0, 2, 0, 0, 0, 3])
  expect describe(blank_page, after) == [5, 4, 1, 0, 0, 2, 3, 1, 3]
  expect describe(after, after).is_empty()
}

test "a difference replays to the new page" (scribbles: List<Scribble>) {
  var page = sample_leaf()
  after = scribbled(page, scribbles)
  replay(describe(page, after), edit page)
  expect page == after
}

test "a patch may reach the end of the page, but not pass it" {
  var page = blank_page
  replay([0xef, 0x1f, 1, 7], edit page)
  expect page[page_size - 1] == 7
  expect replay([0xef, 0x1f, 2, 7, 7], edit page) fails Malformed {}
}
