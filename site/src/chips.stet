// Small pieces that the panel and the trace share.
import icons { Icon }
import ./marking { Direction }
import ./train { shaft_name }

// A shaft's letter, in the color that it has on the drawing.
pub view Letter(shaft: Int) { <b class="letter shaft-{shaft}">{shaft_name(shaft)}</b> }

pub view Arrow(direction: Direction) {
  <Icon name={if direction == :clockwise { icons.rotate_cw } else { icons.rotate_ccw }}/>
}

pub view Mark(part: Str, is_right: Bool) {
  <span class="mark badge" class.success={is_right} class.danger={not is_right}>
    <Icon name={if is_right { icons.check } else { icons.x }}/>
    if is_right { "{part} right" } else { "{part} wrong" }
  </span>
}
