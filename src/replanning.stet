// Plans a site round what an earlier plan plugged in.
import ./changes { Changes }
import ./doubts { Doubts }
import ./earlier { Earlier }
import ./matching { Former, Matching }
import ./patching { Plug, Socket }
import ./plan { Plan }
import ./renames { Roster }
import ./site { Site, Unplannable }
import ./wording { socket_name }

// Whether a plug that has to stay in this port has a different sort of place in a fresh plan. A
// port that's just like it on the same switch would make no room for anything.
fn makes_way(fresh: Plan, plug: Plug, socket: Socket) -> Bool {
  (site, afresh) = (fresh.site(), fresh.patching.socket_of(plug))
  is_pinned =
    fresh.patching.plugs.get(socket) is some(other) and other.pinned_port(site) is not none
  plug.fits(site, socket)
    and not is_pinned
    and (afresh.switch != socket.switch or afresh.rating(site) != socket.rating(site))
}

fn blame_what_stays(obstacle: Unplannable, held: Map<Plug, Socket>, fresh: Plan) -> Unplannable {
  in_the_way = held.filter_map((plug, socket) => {
    if not obstacle.switches.has(socket.switch) or not makes_way(fresh, plug, socket) {
      return none
    }

    "{plug.describe(fresh.site())} from {socket_name(fresh, socket)}"
  })

  var message = "no plan was found without moving what's plugged in: {obstacle.message}"
  if not in_the_way.is_empty() {
    message += ". A fresh plan would move {in_the_way.join(", ")}"
  }

  Unplannable { ..obstacle, message }
}

// One loop makes both checks, so that the first device that's at fault is the one that's named.
fn check_done_renames(site: Site, earlier: Earlier, matching: Matching, formers: [Former]) {
  doubts = Doubts(site, matching, formers)
  for id, _ in matching.done {
    matching.check_no_rival(site, earlier, id)
    doubts.check(site, earlier, id)
  }
}

// If the site can't be planned afresh either, it fails as that does.
pub fn replan(site: Site, earlier: Earlier) -> (Plan, Changes) {
  claim if succeeds { Matching.new returned _ and check_done_renames returned _ }

  // The changes are worked out from all that the earlier labels stand for in this plan's site.
  claim before Changes.new(_, planned, located) {
    planned.patching.site == site
      and any Matching.new(for_site, roster) returned matched {
        for_site == site
          and roster == Roster(earlier)
          and located == matched.locate(site, earlier.labels)
      }
  }

  matching = Matching(site, Roster(earlier))
  formers = matching.locate(site, earlier.labels)
  check_done_renames(site, earlier, matching, formers)
  var held = Map<Plug, Socket>()
  for former in formers {
    if former.plug is some(plug) and former.socket is some(socket) { held[plug] = socket }
  }

  plan = Plan(site, held) catch obstacle { fail blame_what_stays(obstacle, held, Plan(site)) }
  changes = Changes(earlier, plan, formers)
  (plan, changes)
}
