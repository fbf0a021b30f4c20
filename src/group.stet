// A group of friends. All that a plan depends on is in this one value, so one change covers it.
part games, campaigns, hours, absences, bookings

import codec
import error
import sha256
import ./match_rules
import ./player_rules
import ./sitting_out { SatOut }

pub const max_players = 24
const max_invitations = 100
const invitation_lifetime = 24h * 7

// What a player, a game or a campaign is called within its group. Names appear in paths.
pub type Name = Text
  where is_name(it), "must be 1 to 32 lower-case letters, digits, hyphens or underscores"

pub type Title = Text
  where not it.is_blank() and it.char_count() <= 80, "must be 1 to 80 characters"

fn is_name(text: Str) -> Bool {
  1 <= text.size <= 32 and text.bytes.all(byte => byte is 'a'..='z' | '0'..='9' | '-' | '_')
}

pub fn has_no_repeats(names: [Name]) -> Bool {
  every i in 0..names.size {
    every j in 0..i { names[i] != names[j] }
  }
}

pub data Player {
  account: Text,
  sat_out: SatOut = SatOut {},
  said_here: Moment? = none,  // the minute in which they last said that they're here
}

pub data Group {
  title: Title,
  host: Name,
  players: Map<Name, Player>,              // in the order that they joined
  invitations: Map<Text, Moment> = Map(),  // when each expires, by the hash of its code
  games: Map<Name, Game> = Map(),
  campaigns: Map<Name, Campaign> = Map(),
  hours: Map<Name, Hours> = Map(),
  breaks: Map<Name, Break> = Map(),
  missing: Map<Name, Name> = Map(),     // who reported each player who isn't here
  as_of: Moment = Moment.epoch(),       // the minute that the group was last brought up to
  playing: Map<Text, Booking> = Map(),  // the matches under way, by id
  played: List<Booking> = [],
  plan: List<Booking> = [],  // the rest of the evening, in order
}

pub fn Group.new(title: Title, host: Name, account: Str) -> Group {
  Group { title, host, players: Map.of_pairs([(host, Player { account })]) }
}

// Returns the name that this account goes by here, or none if it isn't in the group.
pub fn Group.name_of(self, account: Str) -> Name? {
  claim if result is some(name) { @players.get(name)?.account == account }
  claim if result is none {
    every _, player in @players { player.account != account }
  }

  for name, player in @players {
    if player.account == account { return name }
  }

  none
}

// ## Joining and leaving

fn hash_of(code: Str) -> Text { codec.hex(sha256.sha256(code)) }

fn Group.check_is_host(self, me: Name) {
  if me != @host {
    fail error.forbidden("Only the host can do that.", code: "not_host")
  }
}

// Returns when the invitation expires.
pub fn Group.invite(edit self, me: Name, code: Str, now: Moment) -> Moment {
  @check_is_host(me)
  @invitations.retain((_, expires) => now < expires)
  if @invitations.size >= max_invitations {
    fail error.conflict("The group has {max_invitations} open invitations.", code: "too_many")
  }

  expires = now + invitation_lifetime
  @invitations[hash_of(code)] = expires
  expires
}

pub spec fn Group.has_invitation(self, code: Str, now: Moment) -> Bool {
  @invitations.get(hash_of(code)) is some(expires) and now < expires
}

pub fn Group.join(edit self, code: Str, name: Name, account: Str, now: Moment) {
  claim succeeds
    == ((old self).has_invitation(code, now)
      and old @players.size < max_players
      and every other, player in old @players { other != name and player.account != account })
  claim if succeeds {
    @players.get(name)?.account == account and not @has_invitation(code, now)
  }

  expires = error.found(@invitations.swap_remove(hash_of(code)))
  if now >= expires { fail error.not_found() }
  if @name_of(account) is not none { fail error.conflict(code: "already_joined") }
  if @players.has(name) { fail error.conflict(code: "name_taken") }
  if @players.size >= max_players {
    fail error.conflict("A group has at most {max_players} players.", code: "too_many")
  }

  @players[name] = Player { account }
}

pub fn Group.dismiss(edit self, me: Name, name: Name) {
  @check_is_host(me)
  if name == me {
    fail error.conflict("Leave the group instead.", code: "is_yourself")
  }

  if not @players.has(name) { fail error.not_found() }
  @remove_player(name)
}

pub fn Group.remove_player(edit self, name: Name) {
  claim every other: Name {
    @players.get(other) == if other == name { none } else { (old @players).get(other) }
  }

  claim every account: Text { player_rules.respects_owners(old self, self, account) }
  claim every account: Text { player_rules.respects_regulars(old self, self, account) }
  claim every account: Text {
    if (old @players).get(name)?.account == account
        or (old @players).get(old @host)?.account == account {
      player_rules.respects_campaigns(old self, self, account)
    }
  }

  claim player_rules.has_same_hours(old self, self)
  claim player_rules.has_same_breaks(old self, self)
  claim player_rules.has_same_seats(old self, self)
  claim match_rules.all_go_on(old self, self)
  claim @invitations.is_empty() and (@host == old @host or name == old @host)

  // So a newcomer who takes the name gets no hours, break, report, copy, place or permission with
  // it.
  claim not @hours.has(name) and not @breaks.has(name)
  claim every reported, reporter in @missing { reported != name and reporter != name }
  claim every _, game in @games { not game.owners.has(name) }
  claim every _, campaign in @campaigns { not campaign.mentions(name) }

  @players.retain((other, _) => other != name)
  @invitations.clear()  // They may have kept a spare code.
  @drop_from_games(name)
  @drop_from_campaigns(name)
  @drop_empty_campaigns()
  @clear_hours(name)
  @missing.retain((_, reporter) => reporter != name)
  @drop_from_matches(name)
  if name == @host and not @players.is_empty() { @host = @players.key_at(0) }
}
