// A page as the logger sees it: bytes that mean nothing to it.

// A page takes 4,096 bytes on disk, of which the first 16 hold its checksum and its generation.
pub const page_size = 4080

pub type Page = [u8; page_size]
pub type PageNumber = u32

pub const blank_page: Page = [0; page_size]

// A page's bytes, or a description of a change to them, don't follow their format.
pub data Malformed {}

// The store's files hold something that no crash could have left there.
pub data Damaged { reason: Text }
