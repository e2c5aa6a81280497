// The object's picture: a candle on the rail, or a tree in the distance.

// It stands on (x, y), and hangs down from there if `height` is negative. It keeps its proportions
// until it's `widest` across, and after that only gets taller.
pub view Figure(is_distant: Bool, x: F64, y: F64, height: F64, widest: F64 = 80.0) {
  live across = min(height.abs(), widest) / 100.0

  <g class="figure" transform="translate({x} {y}) scale({@across} {height / 100.0})">
    if is_distant {
      <path class="trunk" d="M-5 0V-20H5V0Z"/>
      <path class="leaves" d="M0-100L17-70H9L25-44H14L32-17H-32L-14-44H-25L-9-70H-17Z"/>
    } else {
      <path class="wax" d="M-12 0V-54Q-6-50 0-51T12-48V0Z"/>
      <path class="wick" d="M-1.2-50V-60H1.2V-50Z"/>
      <path class="flame" d="M0-100C3-88 11-80 11-68A11 11 0 0 1-11-68C-11-78-2-86 0-100Z"/>
      <path class="core" d="M0-81C2-75 5-71 5-65A5 5 0 0 1-5-65C-5-70-1-75 0-81Z"/>
    }
  </g>
}
