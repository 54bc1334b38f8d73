// Each kind of machine or person has an icon.
import icons { Icon }
import ../../share/kinds { Kind, Need }

table icon_of(kind: Kind) -> icons.Drawing {
  :excavator  => icons.shovel
  :loader     => icons.forklift
  :bulldozer  => icons.tractor
  :grader     => icons.construction
  :dump_truck => icons.truck
  :boom_truck => icons.utility_pole
  :mixer      => icons.cylinder
  :chainsaw   => icons.axe
  :water_pump => icons.droplets
  :generator  => icons.plug_zap
  :foreman    => icons.clipboard_list
  :operator   => icons.user_cog
  :driver     => icons.ship_wheel
  :lineman    => icons.cable
  :carpenter  => icons.hammer
  :mason      => icons.brick_wall
  :plumber    => icons.wrench
  :welder     => icons.flame
  :laborer    => icons.hard_hat
}

pub view KindIcon(kind: Kind) { <Icon name={icon_of(kind)}/> }

pub view NeedList(needs: [Need]) {
  <ul class="needs">
    for need in needs {
      <li><KindIcon kind={need.kind}/>{need.kind.counted(need.count)}</li>
    }
  </ul>
}
