// The routes for campaigns, and for their regulars' permission.
import error
import json { Json }
import time
import server/http { Request, Response, SignedIn }
import server/verbs { Verbs }
import ./group { Campaign, Minutes, Name, Players }
import ./state { change_group, database }

pub fn add_routes(edit router: http.Router<Text>) {
  router.read("GET /groups/:id/campaigns", list)
  router.write("PUT /groups/:id/campaigns/:campaign", put)
  router.write("DELETE /groups/:id/campaigns/:campaign", end)
  router.write("DELETE /groups/:id/campaigns/:campaign/me", quit)
  router.write("PUT /groups/:id/campaigns/:campaign/my-permission", permit)
  router.write("DELETE /groups/:id/campaigns/:campaign/my-permission", withdraw)
}

// A permission may last beyond the year 9999. Unlike a Moment's JSON, `time.format` stops there.
data Regular { name: Text, permission_until: Text? }
data CampaignView { name: Text, game: Text, minutes: Int, regulars: List<Regular> }
data CampaignList is Json { campaigns: List<CampaignView> }

fn view(name: Name, campaign: Campaign) -> CampaignView {
  regulars = campaign.regulars.map(regular => {
    Regular { name: regular, permission_until: campaign.permissions.get(regular).map(time.format) }
  })

  CampaignView { name, game: campaign.game, minutes: campaign.minutes, regulars }
}

fn list(caller: SignedIn<Text>, request: Request, id: Str) -> CampaignList {
  database.read(request, state => {
    CampaignList { campaigns: state.group_for(caller, id).campaigns.map(view) }
  })
}

data CampaignForm is Json { game: Name, minutes: Minutes, regulars: Players }

fn put(
  caller: SignedIn<Text>,
  request: Request,
  id: Str,
  campaign: Name,
  form: CampaignForm,
) -> Response {
  change_group(caller, request, id, (group, me, _) => {
    group.put_campaign(me, campaign, form.game, form.minutes, form.regulars)
    http.empty(204)
  })
}

fn end(caller: SignedIn<Text>, request: Request, id: Str, campaign: Name) -> Response {
  change_group(caller, request, id, (group, me, _) => {
    group.end_campaign(me, campaign)
    http.empty(204)
  })
}

fn quit(caller: SignedIn<Text>, request: Request, id: Str, campaign: Name) -> Response {
  change_group(caller, request, id, (group, me, _) => {
    group.quit_campaign(me, campaign)
    http.empty(204)
  })
}

data Permission is Json { until: Moment }

fn permit(
  caller: SignedIn<Text>,
  request: Request,
  id: Str,
  campaign: Name,
  permission: Permission,
) -> Response {
  change_group(caller, request, id, (group, me, tx) => {
    error.check(permission.until > tx.now, "That time has passed.", code: "in_the_past")
    group.set_permission(me, campaign, permission.until)
    http.empty(204)
  })
}

fn withdraw(caller: SignedIn<Text>, request: Request, id: Str, campaign: Name) -> Response {
  change_group(caller, request, id, (group, me, _) => {
    group.set_permission(me, campaign, none)
    http.empty(204)
  })
}
