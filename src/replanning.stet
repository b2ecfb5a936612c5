// Plans a site round what an earlier plan plugged in.
import ./doubts { check_doubts }
import ./earlier { Earlier, Identity, Label }
import ./patching { Plug, Socket }
import ./plan { Plan }
import ./port_names { is_same_port }
import ./renames { check_renames, devices_by_earlier_name }
import ./site { CableId, Side, Site, SwitchId, Unplannable }
import ./wording { socket_name }

// An earlier label, with what it stands for in the site as it is now. Either part may be gone.
pub data Former { label: Label, plug: Plug?, socket: Socket? }

fn plugs_by_identity(site: Site, earlier: Earlier) -> Map<Identity, Plug> {
  var plugs = Map<Identity, Plug>()
  for name, id in devices_by_earlier_name(site, earlier) { plugs[:device(name)] = :device(id) }
  for id: CableId, cable in site.cables {
    for side in Side.all {
      switch = site.switches[cable.end(side).switch]
      plugs[Identity.of_cable_end(cable.name, switch.name)] = :cable(id, side)
    }
  }

  plugs
}

fn find_socket(site: Site, switches: Map<Text, SwitchId>, label: Label) -> Socket? {
  switch = try switches.get(label.switch.lower_ascii())
  ports = site.switches[switch].ports

  // Comparing spellings is slow, and they seldom change.
  port = ports.find_where(each => each.name == label.port)
    else try ports.find_where(each => is_same_port(each.name, label.port))
  Socket { switch, port }
}

pub fn locate(site: Site, earlier: Earlier) -> List<Former> {
  plugs = plugs_by_identity(site, earlier)
  switches = Map.of(site.switch_ids(), id => (site.switches[id].name.lower_ascii(), id))
  earlier.labels.map(label => Former {
    label,
    plug: plugs.get(label.identity()),
    socket: find_socket(site, switches, label),
  })
}

// Whether a plug that has to stay in this port has a different sort of place in a fresh plan. A
// port that's just like it on the same switch would make no room for anything.
fn makes_way(fresh: Plan, plug: Plug, socket: Socket) -> Bool {
  (site, afresh) = (fresh.site(), fresh.patching.socket_of(plug))
  is_pinned =
    fresh.patching.plugs.get(socket) is some(other) and other.pinned_port(site) is not none
  plug.fits(site, socket)
    and not is_pinned
    and (afresh.switch != socket.switch or afresh.rating(site) != socket.rating(site))
}

fn blame_what_stays(obstacle: Unplannable, held: Map<Plug, Socket>, fresh: Plan) -> Unplannable {
  in_the_way = held.filter_map((plug, socket) => {
    if not obstacle.switches.has(socket.switch) or not makes_way(fresh, plug, socket) {
      return none
    }

    "{plug.describe(fresh.site())} from {socket_name(fresh, socket)}"
  })

  var message = "no plan was found without moving what's plugged in: {obstacle.message}"
  if not in_the_way.is_empty() {
    message += ". A fresh plan would move {in_the_way.join(", ")}"
  }

  Unplannable { ..obstacle, message }
}

// If the site can't be planned afresh either, it fails as that does.
pub fn replan(site: Site, earlier: Earlier) -> Plan {
  claim if succeeds { check_renames returned _ and check_doubts returned _ }

  check_renames(site, earlier)
  formers = locate(site, earlier)
  check_doubts(site, earlier, formers)
  var held = Map<Plug, Socket>()
  for former in formers {
    if former.plug is some(plug) and former.socket is some(socket) { held[plug] = socket }
  }

  Plan(site, held) catch obstacle { fail blame_what_stays(obstacle, held, Plan(site)) }
}
