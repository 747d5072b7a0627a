// Small pieces that the panel and the trace share.
import icons { Icon }
import ./fraction { Fraction }
import ./marking { Direction, direction_of }
import ./train { shaft_name }
import ./wording

// A shaft's letter, in the color that it has on the drawing.
pub view Letter(shaft: Int) { <b class="letter shaft-{shaft}">{shaft_name(shaft)}</b> }

pub view Arrow(direction: Direction) {
  <Icon name={if direction == :clockwise { icons.rotate_cw } else { icons.rotate_ccw }}/>
}

// A speed stays on one line, since "133 1/3 rpm" reads as 133 if it's broken.
pub view Speed(text: Str) { <span class="rpm">{text}</span> }

pub view Motion(speed: Fraction) {
  <strong>"{direction_of(speed).name} at " <Speed text={wording.rpm(speed)}/></strong>
}

pub view Mark(part: Str, is_right: Bool) {
  <span class="mark badge" class.success={is_right} class.danger={not is_right}>
    <Icon name={if is_right { icons.check } else { icons.x }}/>
    if is_right { "{part} right" } else { "{part} wrong" }
  </span>
}
