// The cutting list. It's only worked out while it's open, so it costs nothing as she types a book.
import icons { Icon }
import widgets/dialog
import ../cutter
import ../rules/board { longest_side, read_side, shortest_side }

pub view CuttingDialog(on.close) {
  <dialog.Dialog class="roomy" aria-label="The cutting list" on.close={on.close()}>
    <header class="row">
      <h2>"Cutting list"</h2>
      <button class="ghost icon end" aria-label="Close" on.click={on.close()}>
        <Icon name={icons.x}/>
      </button>
    </header>
    <div class="row tools">
      <SideField
        label="Board length"
        text={cutter.entry.length}
        on.enter={cutter.type_length(value)}
      />
      <SideField label="Board width" text={cutter.entry.width} on.enter={cutter.type_width(value)}/>
    </div>
    if cutter.board is none {
      <p class="empty">"There’s no list until both sides of your board are right."</p>
    }
  </dialog.Dialog>
}

view SideField(label: Literal, text: Str, on.enter: Text) {
  live is_refused = read_side(text) is none

  <label class="side" class.refused={@is_refused}>
    {label}
    <span class="input">
      <input
        aria-label={label}
        aria-invalid={@is_refused}
        inputmode="numeric"
        value={text}
        on.input={on.enter(value)}
      />
      <span class="muted">"mm"</span>
    </span>
    if @is_refused {
      <small role="alert">"A whole number, {shortest_side} to {longest_side}"</small>
    }
  </label>
}
