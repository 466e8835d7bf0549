// The community's rules, which take effect as they're changed.
import fields
import extra/data_table
import ../changing
import ../rules/tikanga { Kind, Permission, Tikanga }
import ../state
import ./form_parts { MarginField }

data Row { name: Text, label: Text }
pub Row is fields.Fields

const rows = Kind.all.map(kind => Row { name: kind.name, label: kind.label })

fn change(make_change: pure fn(edit Tikanga)) {
  changing.change_grounds("", grounds => {
    var tikanga = copy grounds.marae.tikanga
    make_change(edit tikanga)
    grounds.set_tikanga(tikanga)
  })
}

pub view TikangaScreen() {
  <div class="page narrow-page">
    <header>
      <hgroup>
        <h2>"Our tikanga"</h2>
        <p>
          "Every marae has its own ways. These began as an example, so set them as your kaumātua and committee have agreed."
        </p>
      </hgroup>
    </header>
    <Permissions/>
    <div class="pair">
      <NewDates tikanga={state.marae.tikanga}/>
      <Margins tikanga={state.marae.tikanga}/>
    </div>
  </div>
}

view Permissions() {
  live columns = [data_table.column("label", "Gathering", sortable: false)] + Permission.all.map(
    it => data_table.column(it.name, it.label, sortable: false, has_data: false)
  )
  live table = data_table.table(rows, row => row.name, @columns, is_paged: false)

  <section class="sheet stack">
    <h3>"What each kind of gathering may do"</h3>
    <data_table.Table table={@table} label="What each kind of gathering may do">
      view cell(row, field) {
        if Kind.from_name(row.name) is some(kind)
            and Permission.from_name(field) is some(permission) {
          <PermissionBox kind={kind} permission={permission}/>
        } else {
          "{row.label}"
        }
      }
    </data_table.Table>
    <small class="muted">
      "Sharing the grounds is only ever in spaces that the tangihanga doesn't need. Any gathering can wait for a new date."
    </small>
  </section>
}

view PermissionBox(kind: Kind, permission: Permission) {
  fn set(is_allowed: Bool) {
    (of_kind, to_do) = (kind, permission)
    change(it => it.set(of_kind, to_do, is_allowed))
  }

  <input
    type="checkbox"
    aria-label="{kind.label}: {permission.label}"
    checked={state.marae.tikanga.permits(kind, permission)}
    on.change={set(checked)}
  />
}

view NewDates(tikanga: Tikanga) {
  <section class="sheet stack">
    <h3>"New dates"</h3>
    <label>
      "Move a gathering by at most"
      <select value={tikanga.furthest_move} on.change={change(it => it.furthest_move = value)}>
        for weeks in 1..=52 {
          <option value="{weeks}">{weeks.with_noun("week", "weeks")}</option>
        }
      </select>
    </label>
    <label>
      <input
        type="checkbox"
        checked={tikanga.keeps_weekday}
        on.change={change(it => it.keeps_weekday = checked)}
      />
      "Suggest only the same day of the week"
    </label>
  </section>
}

view Margins(tikanga: Tikanga) {
  <section class="sheet stack">
    <h3>"A new tangihanga starts with"</h3>
    <MarginField
      label="Preparation before"
      margin={tikanga.preparation}
      on.change={change(it => it.preparation = value)}
    />
    <MarginField
      label="Clearing up after"
      margin={tikanga.clearing}
      on.change={change(it => it.clearing = value)}
    />
  </section>
}
