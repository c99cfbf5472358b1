// The kiln master says where the kiln is.
import text_search
import widgets/combobox { Option, SearchableSelect }
import ../../src/time_zone
import ./late_warning { WarningForm, late_warning }
import ./layout { Shell }

fn option_for(zone: Str) -> Option { Option { value: zone, label: zone.replace("_", " ") } }

view TimeZoneScreen() at "/time-zone" in Shell {
  live zones = await Server.time_zone.choices()
  var search = ""
  live warning = late_warning()
  live matches =
    @zones.all.map(zone => option_for(zone)).filter(it => text_search.contains(it.label, @search))

  fn save(zone: Text) {
    await @warning.send(accepted => await Server.time_zone.set(accepted, zone))
  }

  <title>"Time zone"</title>
  <header>
    <hgroup>
      <h1>"Time zone"</h1>
      <p role="status">
        "The kiln's day begins at midnight in {option_for(@zones.current).label}."
      </p>
    </hgroup>
  </header>

  // allow(unchecked-edit): The field starts blank, so it never sends an old zone back.
  <WarningForm
    class="card short-form"
    warning={@warning}
    on.submit={
      await save(form)
      if @warning.text.is_empty() { form.reset() }
    }
  >
    <label for="zone">"New time zone"</label>
    <SearchableSelect
      id="zone"
      name="zone"
      options={@matches}
      on.search={@search = value}
      placeholder="Type a large city nearby"
      required
    />
    view buttons(accept) { <button class="primary">{accept}</button> }
  </WarningForm>
}
