// Instruments as they look from above, in centimeters from their centers.
import ../rules/catalog { Shape }

pub view Drawing(shape: Shape) {
  match shape {
    :wood_bars => <Keyboard count={15} class="wood"/>
    :metal_bars => <Keyboard count={14} class="steel"/>
    :small_bars => <Keyboard count={12} class="steel" transform="scale(0.7)"/>
    :tubes => {
      <rect class="frame" x="-50" y="-20" width="100" height="40" rx="6"/>
      for i in 0..13 {
        <circle class="brass" cx={i * 6 - 36} cy={7 - i % 2 * 14} r="5.5"/>
      }
    }
    :drum => <Drum x={0} y={0} radius={25}/>
    :bass_drum => {
      <rect class="wood" x="-26" y="-40" width="52" height="80" rx="4"/>
      for y in [-26, -9, 9, 26] { <path class="rod" d="M-26 {y}h52"/> }
      for x in [-32, 25] {
        <rect class="skin" x={x} y="-43" width="7" height="86" rx="3"/>
      }
    }
    :toms => {
      <Drum x={-42} y={-8} radius={18}/>
      <Drum x={-2} y={9} radius={21}/>
      <Drum x={44} y={-8} radius={24}/>
    }
    :timpani => for x in [-36, 36] {
      <circle class="wood" cx={x} r="36"/>
      <Drum x={x} y={0} radius={30}/>
    }
    :cymbal => for radius in [30, 22, 14, 6] { <circle class="brass" r={radius}/> }
    :gong => {
      <rect class="frame" x="-52" y="-4" width="104" height="8" rx="4"/>
      for radius in [42, 35, 15] {
        <ellipse class="bronze" rx={radius} ry={radius * 2 / 3}/>
      }
    }
    :triangle => {
      <circle class="frame" r="29"/>
      <path class="rod thick" d="M-9 11H17L0-18L-15 8"/>
    }
    :block => {
      <rect class="frame" x="-32" y="-22" width="64" height="44" rx="6"/>
      <rect class="wood" x="-22" y="-11" width="44" height="22" rx="4"/>
      <rect class="frame" x="-16" y="2" width="32" height="3"/>
    }
    :tray => {
      <rect class="frame" x="-32" y="-22" width="64" height="44" rx="6"/>
      <Drum x={0} y={0} radius={13}/>
    }
  }
}

view Drum(x: Int, y: Int, radius: Int) { <circle class="skin" cx={x} cy={y} r={radius}/> }

view Keyboard(count: Int, ...g) {
  left = -count * 5

  <g ...>
    <rect class="frame" x={left - 6} y="-37" width={count * 10 + 10} height="74" rx="6"/>
    for i in 0..count {
      length = 19 + i
      <rect x={left + i * 10} y={-length - 1} width="8" height={length} rx="1.5"/>
      if i % 7 is not 3 | 6 and i < count - 1 {
        <rect x={left + i * 10 + 5} y="1" width="8" height={length} rx="1.5"/>
      }
    }
  </g>
}
