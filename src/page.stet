// What a page is made of.

pub const max_message_size = 1_024

pub type PagerId = Text where 1 <= it.size <= 64 and it.bytes.all(byte => '!' <= byte <= '~')
pub type Message = Text where 1 <= it.size <= max_message_size

// An attendant's name is also the name of their outbox, so it has to suit any file system.
pub type Attendant = Text
  where 1 <= it.size <= 64 and it.bytes.all(byte => byte is 'a'..='z' | '0'..='9' | '_' | '-')
