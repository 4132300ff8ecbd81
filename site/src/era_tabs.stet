// The tabs over a table, which choose between current records and past ones.
import widgets/tabs

pub view EraTabs(edit past: Bool, current_label: Str, past_label: Str, children: view()) {
  <tabs.Tabs
    id="era"
    aria-label="Which records"
    items={[false, true]}
    selected={@past}
    on.select={@past = value}
  >
    view label(is_past) {
      if is_past { "{past_label}" } else { "{current_label}" }
    }
  </tabs.Tabs>
  <tabs.Panel id="era">children()</tabs.Panel>
}
