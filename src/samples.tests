// Helpers that make values for several modules' tests.
import ./parties { Engagement, Parents }
import ./scenario { Scenario }

pub fn parse_text(text: Str) -> Scenario { scenario.parse(text.lines().map(line => copy line)) }

// An engagement between two parties that have no parent companies.
pub fn suit(client: Str, opponent: Str) -> Engagement {
  parents = Parents.new()
  Engagement {
    name: "{client}-v-{opponent}",
    clients: parents.side([client]),
    opponents: parents.side([opponent]),
  }
}
