// A group of friends. All that a plan depends on is in this one value, so one change covers it.

// What a player, a game or a campaign is called within its group. Names appear in paths.
pub type Name = Text
  where is_name(it), "must be 1 to 32 lower-case letters, digits, hyphens or underscores"

pub type Title = Text
  where not it.is_blank() and it.char_count() <= 80, "must be 1 to 80 characters"

fn is_name(text: Str) -> Bool {
  1 <= text.size <= 32 and text.bytes.all(byte => byte is 'a'..='z' | '0'..='9' | '-' | '_')
}

pub data Player { account: Text }

pub data Group {
  title: Title,
  host: Name,
  players: Map<Name, Player>,  // in the order that they joined
}

pub fn Group.new(title: Title, host: Name, account: Str) -> Group {
  Group { title, host, players: Map.of_pairs([(host, Player { account })]) }
}

// Returns the name that this account goes by here, or none if it isn't in the group.
pub fn Group.name_of(self, account: Str) -> Name? {
  claim if result is some(name) { @players.get(name)?.account == account }
  claim if result is none {
    every _, player in @players { player.account != account }
  }

  for name, player in @players {
    if player.account == account { return name }
  }

  none
}
