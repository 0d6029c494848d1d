// What a week's sheet points out to a supervisor. The lists are in pages, since one cleaner can add
// a row for every day of every stay.
import extra/data_table
import extra/data_table/pagination
import ../../src/doubts { Doubt }
import ../../src/lateness { LateTick }
import ../../src/sheet { RemovedLine, Sheet }
import ./amounts { written }
import ./dates { short_day }
import ./paged_table { PagedTable }

pub fn things_worth_a_look(shown: Sheet) -> Int {
  shown.doubts.size + shown.removed_tips.size + shown.late_take_backs.size + shown.late_ticks.size
}

pub view WorthALook(shown: Sheet) {
  <section class="wide stack">
    <h2>"Worth a look"</h2>
    if not shown.doubts.is_empty() { <Doubts doubts={shown.doubts}/> }
    if not shown.removed_tips.is_empty() {
      <hgroup>
        <h3>"Removed tips"</h3>
        <p>"Their finders removed these, so they count for nobody."</p>
      </hgroup>
      <RemovedTips tips={shown.removed_tips}/>
    }
    if not shown.late_take_backs.is_empty() {
      <hgroup>
        <h3>"Taken back late"</h3>
        <p>"These were this week's ticks, and were taken back after their day was over."</p>
      </hgroup>
      <ul class="list take-backs">
        for it in shown.late_take_backs key it.person.id {
          <li>"{it.person.name} took back {it.count.with_noun("tick", "ticks")} late."</li>
        }
      </ul>
    }
    if not shown.late_ticks.is_empty() {
      <hgroup>
        <h3>"Ticked late"</h3>
        <p>"These share in a tip, and were made after their day was over."</p>
      </hgroup>
      <LateTicks ticks={shown.late_ticks}/>
    }
  </section>
}

const doubts_per_page = 25

view Doubts(doubts: List<Doubt>) {
  var chosen_page = 1
  live page_count = doubts.size.ceil_div(doubts_per_page)

  // The list gets shorter as its doubts are put right.
  live page = min(@chosen_page, @page_count)
  live first = (@page - 1) * doubts_per_page

  <ul class="list doubts">
    for i, doubt in doubts[@first..min(@first + doubts_per_page, doubts.size)] key i {
      <DoubtRow doubt={doubt}/>
    }
  </ul>
  if @page_count > 1 {
    <pagination.Pagination
      id="doubt-pages"
      label="Pages of things worth a look"
      page={@page}
      page_count={@page_count}
      on.change={@chosen_page = value}
    />
  }
}

table doubt_text(kind: doubts.Kind) -> Str {
  :no_stay              => "A tip was found, but no stay covers that day."
  :no_cleanings         => "A tip was found, but its stay has no cleanings."
  :no_checkout_cleaning => "Nobody has recorded the checkout cleaning."
  :several_cleaners     => "More than one person recorded this cleaning."
  :recorded_twice       => "The same tip may have been recorded twice."
  :taken_back           => "A tick was taken back after the stay's tip was found."
}

view DoubtRow(doubt: Doubt) {
  <li>
    <div>
      <b>"Room {doubt.room}, {short_day(doubt.day)}"</b>
      <small>{doubt_text(doubt.kind)}</small>
      <span class="row links">
        <a href="/day?day={doubt.day}&person={doubt.person.id}">"{doubt.person.name}'s day"</a>
        <a href="/stays?week={doubt.day}">"Stays"</a>
      </span>
    </div>
  </li>
}

view RemovedTips(tips: List<RemovedLine>) {
  live columns = [
    data_table.column("finder", "Removed by"),
    data_table.column("room", "Room"),
    data_table.column("day", "Day"),
    data_table.column("amount", "Tip"),
  ]
  live table = data_table.table(tips, tip => tip.id, @columns)

  <PagedTable table={@table} label="Removed tips" id="removed-tips">
    view cell(tip, field) {
      match field {
        "finder" => "{tip.finder}"
        "room" => "{tip.room}"
        "day" => "{short_day(tip.day)}"
        else => "{written(tip.amount, tip.currency)}"
      }
    }
  </PagedTable>
}

view LateTicks(ticks: List<LateTick>) {
  live columns = [
    data_table.column("name", "Person"),
    data_table.column("room", "Room"),
    data_table.column("day", "Day"),
  ]
  live table = data_table.table(ticks, tick => "{tick.person_id} {tick.day} {tick.room}", @columns)

  <PagedTable table={@table} label="Late ticks" id="late-ticks">
    view cell(tick, field) {
      match field {
        "name" => "{tick.name}"
        "room" => "{tick.room}"
        else => <a href="/day?day={tick.day}&person={tick.person_id}">{short_day(tick.day)}</a>
      }
    }
  </PagedTable>
}
