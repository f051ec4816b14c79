// A picture of the Moon's phase.
import time { Date }
import ../../share/sky

pub view Moon(night: Date) {
  live phase = sky.phase(night)

  // The lit part lies between the limb and half an ellipse. In the south, it waxes from the left.
  live limb = if @phase.is_waxing { 0 } else { 1 }
  live bulge = if @phase.lit > 0.5 { @limb } else { 1 - @limb }
  live radius = (20.0 * @phase.lit - 10.0).abs().round_to(1)

  <svg
    class="moon"
    viewBox="-11 -11 22 22"
    role="img"
    aria-label="Moon {(100.0 * @phase.lit).to_fixed(0)}% lit"
  >
    <circle r="10"/>
    <path d="M0 -10 A10 10 0 0 {@limb} 0 10 A{@radius} 10 0 0 {@bulge} 0 -10"/>
  </svg>
}
