import icons { Icon }
import widgets/shortcuts
import ../rules/lock { Ribbon }
import ../rules/pig { Pig }
import ../rules/touch { Tool }
import ../state/bench
import ../state/hand

table Kit | tool: Tool | label: Str | hint: Str {
  comb    | :comb      | "Comb"     | "Drag through the coat. Comb hair apart for a parting, or together for a crest."
  trim    | :scissors  | "Trim"     | "Drag to cut all that’s longer than this. It takes visits to grow back."
  braid   | :ribbon    | "Braid"    | "Take hold of long hair, pull it the way the braid should go, and let go."
  untie   | :fingers   | "Untie"    | "Press a braid to let it down."
}

pub const commands = Kit.all.map(kit => {
  shortcuts.Command { id: kit.tool, label: kit.label, keys: "{Int(kit) + 1}" }
})

pub view Toolbar(pig: Pig) {
  <div class="toolbar">
    <div class="tools" role="group" aria-label="Tools">
      for kit in Kit.all {
        <button
          class="plain"
          aria-label={kit.label}
          aria-pressed={hand.tool == kit.tool}
          on.click={hand.pick_up(kit.tool)}
        >
          <ToolIcon tool={kit.tool}/>
          {kit.label}
          if pig.is_wary_of(kit.tool) { <span class="wary">"wary"</span> }
        </button>
      }
    </div>
    <div class="settings">
      if hand.tool == :scissors { <TrimLength/> }
      if hand.tool == :ribbon { <Ribbons/> }
      <p id="hint">{Kit.all.first_where(kit => kit.tool == hand.tool)?.hint else ""}</p>
    </div>
  </div>
}

view TrimLength() {
  <div class="setting">
    <input
      type="range"
      aria-label="Length to leave"
      min="5"
      max="80"
      step="5"
      value={bench.trim_length}
      on.input={bench.set_trim_length(value)}
    />
    <output>"Leave {bench.trim_length} mm"</output>
  </div>
}

view Ribbons() {
  <div class="setting" role="group" aria-label="Ribbon">
    for ribbon in Ribbon.all {
      <button
        class="plain swatch ribbon-{ribbon.name}"
        aria-label="{ribbon.name} ribbon"
        aria-pressed={bench.ribbon == ribbon}
        on.click={bench.set_ribbon(ribbon)}
      ></button>
    }
  </div>
}

pub view ToolIcon(tool: Tool) {
  match tool {
    // Lucide has no comb, so this one is drawn in its manner.
    :comb => <svg viewBox="0 0 24 24" class="comb" aria-hidden="true">
      <path d="M3 17V9a2 2 0 0 1 2-2h14a2 2 0 0 1 2 2v8M3 10.5h18M7.5 11v6M12 11v6M16.5 11v6"/>
    </svg>
    :scissors => <Icon name={icons.scissors}/>
    :ribbon => <Icon name={icons.ribbon}/>
    :fingers => <Icon name={icons.hand}/>
  }
}
