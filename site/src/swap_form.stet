// Above the open round's preview: where an organizer picks two people to swap.
import text_search
import widgets/combobox
import ../../share/contact { Contact }
import ./wording { identify }

pub data Picks { one_id: Text, other_id: Text }

pub view SwapForm(guests: List<Contact>, on.swap: Picks) {
  live options = guests
    .map(guest => combobox.Option { value: guest.id, label: identify(guest) })
    .sorted_by(option => text_search.fold(option.label))

  // allow(unchecked-edit): Both fields start blank, and the caller sends the preview that was seen.
  <form
    aria-label="Swap two people"
    on.submit={
      await on.swap(form)
      form.reset()
    }
  >
    <div class="columns panels">
      <GuestField name="one_id" label="Swap this person" options={@options}/>
      <GuestField name="other_id" label="With this person" options={@options}/>
    </div>
    <div class="row">
      <button>"Swap"</button>
      <small class="muted">"The furthest apart still have to be paired first."</small>
    </div>
  </form>
}

view GuestField(name: HtmlName, label: Str, options: List<combobox.Option>) {
  var typed = ""

  <div class="guest-field">
    <label>
      {label}
      <combobox.SearchableSelect
        name={name}
        options={options.filter(option => text_search.contains(option.label, @typed.trim()))}
        placeholder="Name or address"
        no_options="Nobody in this preview matches."
        not_an_option="Pick someone who is in this preview."
        required
        on.search={@typed = value}
      />
    </label>
  </div>
}
