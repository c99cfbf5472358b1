// The kiln master says where the kiln is.
import text_search
import widgets/combobox { Option, SearchableSelect }
import ../../src/time_zone
import ./late_warning { LateWarning, save_label, warning_in }
import ./layout { Shell }

fn option_for(zone: Str) -> Option { Option { value: zone, label: zone.replace("_", " ") } }

view TimeZoneScreen() at "/time-zone" in Shell {
  live zones = await Server.time_zone.choices()
  var search = ""
  var warning = ""
  live matches =
    @zones.all.map(zone => option_for(zone)).filter(it => text_search.contains(it.label, @search))

  <title>"Time zone"</title>
  <header>
    <hgroup>
      <h1>"Time zone"</h1>
      <p role="status">
        "The kiln's day begins at midnight in {option_for(@zones.current).label}."
      </p>
    </hgroup>
  </header>

  // allow(unchecked-edit): The field starts blank, so it never sends an old zone back.
  <form
    class="card short-form"
    on.input={@warning = ""}
    on.submit={
      await Server.time_zone.set(@warning, form) catch error {
        @warning = warning_in(error)
        return
      }

      @warning = ""
      form.reset()
    }
  >
    <label for="zone">"New time zone"</label>
    <SearchableSelect
      id="zone"
      name="zone"
      options={@matches}
      on.search={@search = value}
      placeholder="Type a large city nearby"
      required
    />
    <LateWarning warning={@warning}/>
    <button class="primary">{save_label(@warning)}</button>
  </form>
}
