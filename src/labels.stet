// A label for each port that's in use, as CSV for a label printer.
import csv
import ./patching { Socket }
import ./plan { Plan }
import ./site { SwitchId }
import ./wording { network_names, occupant_of }

pub const columns: List<Text> = ["tent", "switch", "port", "label", "networks"]

// Every cell is made of checked names, so a spreadsheet can't take one for a formula.
pub fn write(plan: Plan) -> Text {
  site = plan.site()
  var writer = csv.Writer.for_programs(',')
  writer.write_row(columns)
  for id: SwitchId, switch in site.switches {
    for position, port in switch.ports {
      socket = Socket { switch: id, port: position }
      plug = plan.patching.plugs.get(socket) else continue
      label = occupant_of(plan, plug).label()
      networks = network_names(plan, plan.networks_at(socket))
      writer.write_row([site.tents[switch.tent].name, switch.name, port.name, label, networks])
    }
  }

  writer.take_text()
}
