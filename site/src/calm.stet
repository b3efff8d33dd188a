// What keeps still for someone who prefers less motion.
import ./session

// The scene is the bars, Douze, her line and the axis. Lights, wingbeats and confetti only decorate
// it.
pub type Part = scene | decoration

// Nothing moves by itself for them, except the scene of a show that's under way.
pub fn keeps_still(part: Part) -> Bool {
  if part == :scene and session.phase is :playing | :paused { return false }
  Window.matches_media("(prefers-reduced-motion: reduce)")
}
