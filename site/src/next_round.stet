// The way from one of a match's rounds to the next.
import ../../src/ponds { Progress }

// For someone who is still in a match that's between rounds.
pub view NextRoundButton(progress: Progress, on.press) {
  <button class="primary" on.click={await on.press()}>"Next round"</button>
  if progress.pace is :brisk {
    <p class="break-note muted">
      "Taking a break? Your first turn in the next round lasts ten minutes."
    </p>
  }
}
