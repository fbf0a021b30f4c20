// Continuing campaigns, their regulars, and their permission to go on without them.
part of group

pub const max_campaigns = 20

// A campaign gets one session a night, and its next night begins this long after a session ends.
pub const session_gap = 12h

pub type Players = List<Name> where 1 <= it.size <= max_players

pub data Campaign {
  game: Name,
  minutes: Minutes,
  regulars: List<Name>,
  // Each of these regulars lets the others play sessions without them that end by this time.
  permissions: Map<Name, Moment> = Map(),
}

// Starts a campaign, or lets one of its regulars change its sessions' length or add regulars.
pub fn Group.put_campaign(
  edit self,
  me: Name,
  name: Name,
  game: Name,
  minutes: Minutes,
  regulars: Players,
) {
  error.check(@games.has(game), "The group has no such game.", code: "unknown_game")
  error.check(regulars.all(regular => @players.has(regular)), code: "unknown_player")
  error.check(has_no_repeats(regulars), code: "listed_twice")
  if edit @campaigns.get(name) is some(campaign) {
    campaign.check_is_regular(me)
    if game != campaign.game {
      fail error.conflict("A campaign keeps its game.", code: "other_game")
    }

    if not campaign.regulars.all(regular => regulars.has(regular)) {
      fail error.conflict("Only a regular can give up their place.", code: "regular_dropped")
    }

    campaign.minutes = minutes
    campaign.regulars = regulars
    return
  }

  if @campaigns.size >= max_campaigns {
    fail error.conflict("A group has at most {max_campaigns} campaigns.", code: "too_many")
  }

  campaign = Campaign { game, minutes, regulars }
  campaign.check_is_regular(me)
  @campaigns[name] = campaign
}

fn Campaign.check_is_regular(self, me: Name) {
  if not @regulars.has(me) {
    fail error.forbidden("Only a regular can do that.", code: "not_regular")
  }
}

// Records the caller's permission, or with none takes it back.
pub fn Group.set_permission(edit self, me: Name, name: Name, until: Moment?) {
  claim if @players.get(me) is some(player) {
    player_rules.respects_regulars(old self, self, player.account)
  }

  claim if succeeds {
    @campaigns.get(name) is some(campaign) and campaign.permissions.get(me) == until
  }

  edit campaign = @campaigns.get(name) else fail error.not_found()
  campaign.check_is_regular(me)
  match until {
    some(time) => campaign.permissions[me] = time
    none => campaign.permissions.swap_remove(me)
  }
}

pub fn Group.quit_campaign(edit self, me: Name, name: Name) {
  claim if @players.get(me) is some(player) {
    player_rules.respects_regulars(old self, self, player.account)
      and player_rules.respects_campaigns(old self, self, player.account)
  }

  claim player_rules.has_same_hours(old self, self)
  claim if succeeds and @campaigns.get(name) is some(campaign) { not campaign.mentions(me) }

  edit campaign = @campaigns.get(name) else fail error.not_found()
  campaign.check_is_regular(me)
  campaign.drop_regular(me)
  @drop_empty_campaigns()
}

pub fn Group.end_campaign(edit self, me: Name, name: Name) {
  claim player_rules.has_same_hours(old self, self)

  @check_is_host(me)
  if not @campaigns.has(name) { fail error.not_found() }
  @campaigns.retain((other, _) => other != name)
  @drop_stale_wishes()
}

fn Campaign.drop_regular(edit self, name: Name) {
  claim @has_lost_only(old self, name) and not @mentions(name)
  claim @game == old @game and @minutes == old @minutes
  claim @regulars == (old @regulars).filter(regular => regular != name)

  @regulars.retain(regular => regular != name)
  @permissions.swap_remove(name)
}

spec fn Campaign.mentions(self, name: Name) -> Bool {
  @regulars.has(name) or @permissions.has(name)
}

spec fn Campaign.has_lost_only(self, earlier: Campaign, name: Name) -> Bool {
  opaque

  every other: Name {
    other == name
      or (@regulars.has(other) == earlier.regulars.has(other)
        and @permissions.get(other) == earlier.permissions.get(other))
  }
}

fn Group.drop_from_campaigns(edit self, player: Name) {
  claim identical(self, Group { ..old self, campaigns: @campaigns })
  claim every name, campaign in @campaigns {
    (old @campaigns).get(name) is some(earlier) and campaign.has_lost_only(earlier, player)
  }

  claim every _, campaign in @campaigns { not campaign.mentions(player) }
  claim every name, earlier in old @campaigns {
    @campaigns.get(name) is some(campaign)
      and (campaign.game == earlier.game and campaign.minutes == earlier.minutes)
      and campaign.regulars == earlier.regulars.filter(regular => regular != player)
  }

  for _, edit campaign in @campaigns { campaign.drop_regular(player) }
}

fn Group.drop_empty_campaigns(edit self) {
  @campaigns.retain((_, campaign) => not campaign.regulars.is_empty())
  @drop_stale_wishes()
}
