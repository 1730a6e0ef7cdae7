// The map of the town, on which each figure marks its own doors and callouts.
import extra/zoomable { Zoomable }
import ../../share/paths { Spot }
import ../../share/town { Address, Street, Stretch }
import ./figure { Callout, polyline }
import ./map_geometry { door_point, junction_point, slope, spot_point }

// `route` is traced along the streets, in the color of the round that the map's class names.
pub view TownMap(label: Str, route: [Address] = [], children: view(), ...svg) {
  <Zoomable label={label} most={4.0}>
    <svg viewBox="-5 -10 1010 665" role="img" aria-label={label} ...>
      <Scenery/>
      <g class="curbs"><Roads/></g>
      <g class="roads"><Roads/></g>
      <polyline class="route" points={polyline(map_geometry.trail(route))}/>
      for street in Street.all { <StreetName street={street}/> }
      <Office/>
      children()
    </svg>
  </Zoomable>
}

view Scenery() {
  <path class="river" d="M1010 300C965 390 1000 480 965 560S800 630 700 625S520 630 440 670"/>
  <text class="place" x="700" y="630">"River Alder"</text>
  <rect class="green" x="118" y="450" width="122" height="78" rx="22"/>
  <text class="place" x="179" y="494">"The Common"</text>
  <path class="minster" d="M150 138h34v-12h16v12h16v16h-16v12h-16v-12h-34z"/>
  <text class="place" x="184" y="186">"Minster"</text>
  <text class="place" x="826" y="156">"New housing"</text>
}

view Roads() {
  for street in Street.all {
    <polyline points={polyline([junction_point(street.start), junction_point(street.end)])}/>
  }
}

view StreetName(street: Street) {
  middle = spot_point(Spot { street, meters: street.meters / 2 })

  <text class="street" y="4.4" transform="translate({middle.x} {middle.y}) rotate({slope(street)})">
    {street.title}
  </text>
}

view Office() {
  here = spot_point(paths.office)

  <g class="office" transform="translate({here.x} {here.y})">
    <rect x="-14" y="-10" width="28" height="20"/>
    <path d="M-11 -7L0 2L11 -7"/>
    <title>"Delivery office"</title>
  </g>
}

// They take their color from the group's class, which is a round's, `moving` or `faded`.
// `on.pick` is a short cut for a pointer, so a form that uses it has to offer its own controls too.
pub view Doors(addresses: [Address], on.pick: Address, ...g) {
  <g class="doors" ...>
    for address in addresses key address.title() {
      <Door address={address} role="presentation" on.click={on.pick(address)}/>
    }
  </g>
}

view Door(address: Address, ...rect) {
  (here, width) = (door_point(address), map_geometry.door_width(address))
  <rect
    class="door"
    x={-width / 2.0}
    y="-6"
    width={width}
    height="12"
    transform="translate({here.x.to_fixed(1)} {here.y.to_fixed(1)}) rotate({slope(address.street).to_fixed(1)})"
    ...
  >
    <title>{address.title()}</title>
  </rect>
}

// The rest of the town, for a figure that's about just these addresses.
pub view OtherDoors(new_houses: [Address], besides: [Address]) {
  others = (town.original_addresses + new_houses).filter(address => not besides.has(address))

  <Doors class="faded" addresses={others}/>
}

// A stretch in red, with a callout.
pub view MovingStretch(number: Int, stretch: Stretch) {
  addresses = stretch.addresses()

  <Doors class="moving" addresses={addresses}/>
  <Callout number={number} leader={map_geometry.leader_from(addresses[addresses.size / 2])}/>
}
