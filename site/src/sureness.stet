// The label that goes with a suggestion, wherever one is shown.
import ../../share/luck { Sureness }

pub view SurenessLabel(sureness: Sureness) {
  <span
    class="status sureness"
    class.success={sureness is :strong | :moderate}
    class.warning={sureness is :could_be_chance}
  >
    {sureness.label}
  </span>
}
