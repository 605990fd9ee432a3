// Values that several modules' tests share.
import ./parties { Engagement, Parents }

// An engagement between two parties that have no parent companies.
pub fn suit(client: Str, opponent: Str) -> Engagement {
  parents = Parents.new()
  Engagement {
    name: "{client}-v-{opponent}",
    clients: parents.side([client]),
    opponents: parents.side([opponent]),
  }
}
