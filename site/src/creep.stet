// The switch "Allow for the creep", which is remembered across reloads, rivers and tabs.
import storage

live setting = storage.slot("allows_for_creep", false)
pub live is_allowed_for = @setting.value

pub view CreepSwitch() {
  <label class="creep">
    <input
      type="checkbox"
      role="switch"
      checked={@is_allowed_for}
      on.change={@setting.set(checked)}
    />
    "Allow for the creep"
  </label>
}
