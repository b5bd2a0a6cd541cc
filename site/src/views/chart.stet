// What's printed: the full-size sheets, and then the exposure list.
import icons { Icon }
import storage
import ../charted { Source }
import ../rules/exposures { exposures_of }
import ../rules/pins { pins_of }
import ../rules/projection { Projection }
import ../rules/sheets { Paper, text_size, tiles_of }
import ./exposure_table { Column, ExposureTable }
import ./sheet { Sheet }

live paper = storage.slot("paper", Paper.a4, area: :device)
live pins = pins_of(charted.plan, Projection {}, text_size)
live tiles = tiles_of(charted.plan, @paper.value)

// These go on the paper too, since she can print without seeing this tab.
live warnings = find_warnings()

fn find_warnings() -> List<Text> {
  var found = List<Text>()
  if charted.source == :open_plan {
    found.push("These aren't the marks of the shoot that you've begun.")
  }

  overheld = @pins.count(pin => pin.is_overheld)
  if overheld > 0 {
    marks = overheld.with_noun("mark in a square is", "marks in squares are")
    found.push("{marks} held before too long a jump.")
  }

  unnumbered = @pins.count(pin => pin.label_at is none)
  if unnumbered > 0 {
    marks = unnumbered.with_noun("mark is", "marks are")
    found.push("{marks} too crowded to number on the chart. The list has every one.")
  }

  found
}

// It's always in the page, so that the browser's own Print gives the chart from any tab.
pub view Chart(is_shown: Bool) {
  <div class="chart paper-{@paper.value.name}" class.put-away={not is_shown}>
    <div class="sheets">
      <Controls/>
      for index, tile in @tiles key index {
        <div class="leaf">
          <Sheet
            plan={charted.plan}
            source={charted.source?.label}
            carrying={charted.carrying}
            pins={@pins}
            paper={@paper.value}
            tile={tile}
            number={index + 1}
            count={@tiles.size}
            warnings={@warnings}
          />
        </div>
      }
    </div>
    <ExposureList/>
  </div>
}

view Controls() {
  <div class="controls">
    <button class="primary" on.click={Window.print()}><Icon name={icons.printer}/>"Print"</button>
    <select aria-label="Paper" value={@paper.value} on.change={@paper.set(value)}>
      for choice in Paper.all { <option value={choice.name}>{choice.label}</option> }
    </select>
    if charted.source is some(chosen) {
      <div class="segmented" role="group" aria-label="Marks to show">
        for source in Source.all {
          <button aria-pressed={source == chosen} on.click={charted.pick(source)}>
            {source.choice}
          </button>
        }
      </div>
    }
    <p class="hint">
      "{@tiles.size.with_noun("sheet", "sheets")} and the list. Print at 100%, not “fit to page”."
    </p>
  </div>
  for warning in @warnings { <p class="alert warning">{warning}</p> }
}

view ExposureList() {
  live rows = exposures_of(charted.plan)

  <section class="exposures">
    <h2>"Exposure list " <small>"{charted.plan.shot.title}"</small></h2>
    <p class="hint">
      if charted.source is some(source) { <b class="source">{source.label}</b> ". " }
      if charted.carrying is some(note) { <b class="carrying">{note}</b> ". " }
      "In mm: across from the set's left, up from its floor, and along the arc."
    </p>
    <ExposureTable rows={@rows} columns={Column.all} label="Exposure list" class="exposure-table"/>
  </section>
}
