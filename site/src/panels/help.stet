// How to ride, for the title and the pause screen.

pub view Help() {
  <dl class="help">
    <div><dt><kbd>"↑"</kbd></dt><dd>"Pedal"</dd></div>
    <div><dt><kbd>"←"</kbd><kbd>"→"</kbd></dt><dd>"Steer"</dd></div>
    <div><dt><kbd>"↓"</kbd></dt><dd>"Brake, back up"</dd></div>
    <div><dt><kbd>"Space"</kbd></dt><dd>"Burst"</dd></div>
    <div><dt><kbd>"X"</kbd><kbd>"J"</kbd></dt><dd>"Bounce"</dd></div>
  </dl>

  // A phone has no use for the keys above, but it shows this.
  <p class="tip">"Hold Bounce to wind up, and let go to jolt the latches."</p>
}
