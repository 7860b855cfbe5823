// What a command gives back to its connection. The words themselves are in protocol.stet.
import ./listing { Listing }

// A reply, and whether the connection closes after it. It stays open after a list.
pub type Reply = carry_on(Text) | hang_up(Text) | list(Listing)

pub spec fn Reply.is_250(self) -> Bool {
  match self {
    :carry_on(text) | :hang_up(text) => text.starts_with("250")
    :list(_) => true
  }
}
