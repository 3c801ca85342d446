// The links from the server to the student, to edit, add, remove and put in order.
import icons { Icon }
import extra/sortable { Sortable }
import ../draft { LinkDraft, max_links }
import ../state
import ./field { Field }

pub view Chain() {
  <div class="chain" role="group" aria-label="Links" tabindex="-1">
    <p class="stop"><Icon name={icons.server}/>"Server"</p>
    <Sortable
      items={state.form.links}
      id={link => link.id}
      name={link => state.form.name_of(link)}
      label="Links, from the server to you"
      by_handle_only
      on.move={state.change(it => value.apply(edit it.links, link => link.id))}
    >
      view row(link) { <LinkFields link={link}/> }
    </Sortable>
    <p class="stop">
      <Icon name={icons.laptop}/>
      "You"
      <button
        class="ghost small"
        disabled={state.form.links.size >= max_links}
        on.click={state.change(it => it.add_link())}
      >
        <Icon name={icons.plus}/>
        "Add a link"
      </button>
    </p>
  </div>
}

view LinkFields(link: LinkDraft) {
  live name = state.form.name_of(link)

  fn change(field: Str, make_change: fn(edit LinkDraft)) {
    state.change_in("{field} of link {link.id}", it => {
      if edit it.links.first_where(other => other.id == link.id) is some(found) {
        make_change(edit found)
      }
    })
  }

  <div class="link-fields">
    <div class="title">
      <input
        aria-label="Name of link {state.form.position_of(link) + 1}"
        placeholder={@name}
        maxlength="24"
        value={link.name}
        on.input={change("name", it => it.name = value)}
      />
      if is_slowest(link) { <span class="badge">"slowest"</span> }
      <button
        class="ghost icon small"
        aria-label="Remove {@name}"
        disabled={state.form.links.size == 1}
        on.click={state.change(it => it.remove_link(link.id))}
      >
        <Icon name={icons.x}/>
      </button>
    </div>
    <Field
      label="Speed"
      owner={@name}
      quantity={:speed}
      entry={link.speed}
      on.edit={change("speed", it => it.speed = value)}
    />
    <Field
      label="Delay"
      owner={@name}
      quantity={:delay}
      entry={link.delay}
      on.edit={change("delay", it => it.delay = value)}
    />
  </div>
}

fn is_slowest(link: LinkDraft) -> Bool {
  if state.has_mistake or state.current.links.size == 1 { return false }
  speed = state.current.links.get(state.form.position_of(link))?.bits_per_second
  speed == state.current.slowest().bits_per_second
}
