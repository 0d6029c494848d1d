// The dialog in which a supervisor gives the front desk's list, picks its columns and imports it.
import calls { Seen }
import icons { Icon }
import locale
import uploads
import widgets/dialog
import widgets/toasts
import ../../share/list_dates { DateOrder }
import ../../share/list_picks { LastPicks, Lines, Picks, Unpicked }
import ../../share/money { Currency }
import ../../share/stay_list { Refusal, StayList, max_lines }
import ../../src/imports { Preview }
import ./import_preview { PreviewDetails, changes_a_stay }
import ./review_step { Review, ReviewStep }

data ChosenFile { name: Text, text: Text? }

// What's confirmed is what was previewed, whatever the form has by then.
data Request { lines: Lines, picks: LastPicks, lines_with_breaks: List<Int> }
data Previewed { request: Request, preview: Preview }

type Reading = nothing | refused(Text) | list(StayList)

pub view ImportDialog(currency: Currency, on.close) {
  live last_picks = Server.imports.last_picks()
  var pasted = ""
  var file: ChosenFile? = none
  live reading = read(if @file is some(chosen) { chosen.text } else { @pasted })
  var review: Review<Previewed>? = none

  fn preview(request: Request, is_renewed: Bool) {
    proposal = await Server.imports.preview(request.lines)
    shown = Previewed { request, preview: proposal.shown }
    @review = Review { shown, fingerprint: proposal.fingerprint, is_renewed }
  }

  fn confirm(request: Request, seen: Seen<Text>) {
    await Server.imports.confirm(request.lines, request.picks, seen) catch error {
      if error.code != "changed_elsewhere" { fail error }
      await preview(request, true)
      return
    }

    toasts.show("The list is imported.", kind: :success)
    await on.close()
  }

  // The list has guests' names in it, so the browser mustn't keep it either.
  <dialog.Dialog aria-label="Import stays" id="import" data-never-store="" on.close={on.close()}>
    <div class="stack" hidden={@review is not none}>
      <h2>"Import stays"</h2>
      <ListField pasted={edit @pasted} file={edit @file}/>
      if @reading is :refused(why) { <p class="alert danger" role="alert">{why}</p> }
      if @reading is :list(list) and @last_picks is some(last) {
        <PicksForm
          key={list.headings.join("\n")}
          list={list}
          offered={last.offer(list.headings)}
          on.preview={await preview(value, false)}
          on.cancel={on.close()}
        />
      } else {
        <footer class="dialog-buttons"><button on.click={on.close()}>"Cancel"</button></footer>
      }
    </div>
    if @review is some(review) {
      Previewed { request, preview: shown } = review.shown
      <ReviewStep
        key={review.fingerprint}
        review={review}
        title="What this list would do"
        done="imported"
        accept={if changes_a_stay(shown) { "Import" } else { none }}
        on.confirm={await confirm(request, value)}
        on.close={on.close()}
      >
        view first_button() { <button on.click={@review = none}>"Back"</button> }
        <LineBreaks numbers={request.lines_with_breaks}/>
        <PreviewDetails shown={shown} lines={request.lines} currency={currency}/>
      </ReviewStep>
    }
  </dialog.Dialog>
}

// The text is none for a file that has none.
fn read(given: Text?) -> Reading {
  text = given else return :refused("That file couldn't be read as text. Save it as CSV first.")
  if text.is_blank() { return :nothing }
  :list(stay_list.split(text) catch refusal { return :refused(refusal_text(refusal)) })
}

fn refusal_text(refusal: Refusal) -> Text {
  match refusal {
    :too_few_columns =>
      "The first line needs at least three headings, with commas, semicolons or tabs between them."
    :too_long => "That list has more than {max_lines.with_commas()} lines. Import a shorter one."
    :broken_at(line) => "Line {line} can't be split into cells. Check its quotation marks."
  }
}

view ListField(edit pasted: Text, edit file: ChosenFile?) {
  action choose(chosen: File) {
    restart if running

    bytes = await Files.read_bytes(chosen)
    @file = ChosenFile {
      name: Files.name(chosen),
      text: if bytes is some(contents) { stay_list.text_of_file(contents) } else { none },
    }
  }

  <div class="stack">
    if @file is none {
      <label>
        "Paste the front desk's list"
        <textarea
          value={edit @pasted}
          wrap="off"
          spellcheck="false"
          autocomplete="off"
          placeholder="Guest,Room,Arrival,Departure,Status"
        ></textarea>
      </label>
    }
    <div class="row">
      if @file is some(chosen) {
        <b class="file-name">{chosen.name}</b>
        <button class="ghost" on.click={@file = none}>"Paste instead"</button>
      }
      <uploads.FileButton
        accept=".csv,.tsv,.txt"
        multiple={false}
        on.files={if value.first() is some(first) { choose(first) }}
      >
        <Icon name={icons.file_up}/>
        "Choose a file"
      </uploads.FileButton>
    </div>
  </div>
}

table unpicked_text(unpicked: Unpicked) -> Str {
  :room      => "Pick the column that has the room."
  :arrival   => "Pick the column that has the arrival."
  :departure => "Pick the column that has the departure."
  :order     => "Pick whether these dates have the day or the month first."
}

view PicksForm(list: StayList, offered: Picks, on.preview: Request, on.cancel) {
  var picks = offered
  var missing: Unpicked? = none

  fn submit() {
    lines = @picks.lines(list) catch unpicked {
      @missing = unpicked
      return
    }

    await on.preview(Request {
      lines,
      picks: @picks.to_keep(list.headings),
      lines_with_breaks: list.lines_with_breaks,
    })
  }

  <form on.submit={await submit()} on.change={@missing = none}>
    <p class="muted">
      "It has {list.rows.size.with_noun("line", "lines")}. Only the columns that you pick leave this device."
    </p>
    <div class="picks">
      <ColumnPicker label="Room" headings={list.headings} position={edit @picks.room}/>
      <ColumnPicker label="Arrival" headings={list.headings} position={edit @picks.arrival}/>
      <ColumnPicker label="Departure" headings={list.headings} position={edit @picks.departure}/>
      <ColumnPicker
        label="Status (optional)"
        headings={list.headings}
        position={edit @picks.status}
      />
    </div>
    <label>
      "Dates with slashes or points"
      <select value={edit @picks.order}>
        <option value="">"Not picked"</option>
        for order in DateOrder.all { <option value={order.name}>{order.label}</option> }
      </select>
    </label>
    if @missing is some(unpicked) {
      <p class="alert danger" role="alert">{unpicked_text(unpicked)}</p>
    }
    <footer class="dialog-buttons">
      <button type="button" on.click={on.cancel()}>"Cancel"</button>
      <button class="primary">"Preview"</button>
    </footer>
  </form>
}

view ColumnPicker(label: Str, headings: List<Text>, edit position: Int?) {
  <label>
    {label}
    <select value={edit @position}>
      <option value="">"Not picked"</option>
      for at, heading in headings key at {
        <option value="{at}">
          {if heading.is_empty() { "Column {at + 1}" } else { heading }}
        </option>
      }
    </select>
  </label>
}

view LineBreaks(numbers: List<Int>) {
  if not numbers.is_empty() {
    (lines, subject) = if numbers.size == 1 { ("line", "It") } else { ("lines", "Each") }
    <div class="alert warning line-breaks" role="alert">
      <b>"Check {lines} {locale.list(numbers.map(number => Text("{number}")))}"</b>
      <p>
        "{subject} has a line break inside quotation marks, so a stray quotation mark may have swallowed the lines after it."
      </p>
    </div>
  }
}
