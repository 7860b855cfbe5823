// What a page is made of.

pub const max_message_size = 1_024

pub type PagerId = Text where 1 <= it.size <= 64 and it.bytes.all(byte => '!' <= byte <= '~')
pub type Message = Text where 1 <= it.size <= max_message_size

// What a client asks for with one SEND.
pub data Order { pager: PagerId, message: Message }
