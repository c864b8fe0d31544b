// Where a lead invites people and gives out channels. Anyone else gets the error page.
import avatar { Avatar }
import editing { Draft }
import icons { Icon }
import text_search
import widgets/combobox
import widgets/menus
import widgets/toasts
import ../../share/plan { Channel }
import ../../src/people { Person }
import ../../src/roles { Role }
import ../../src/time_zone
import ./layout { Field, Shell }

view TeamScreen() at "/team" in Shell {
  live everyone = await Server.people.list()
  live zone = await Server.time_zone.current()
  live zones = await Server.time_zone.choices()

  <title>"Team"</title>
  <main class="flow">
    <hgroup>
      <h1>"Team"</h1>
      <p>"Everyone here sees all the news. They can add posts to the channels that you tick."</p>
    </hgroup>
    <div class="with-aside">
      <ul class="list">
        for person in @everyone { <PersonRow person={person}/> }
      </ul>
      <aside class="stack">
        <InvitationForm/>
        <TimeZoneForm saved={@zone} zones={@zones}/>
      </aside>
    </div>
  </main>
}

view PersonRow(person: Person) {
  <li class="person" tabindex="-1">
    <Avatar name={person.name}/>
    <div>
      <span class="row">
        <strong>{person.name}</strong>
        if person.role is :lead { <span class="badge primary">"Lead"</span> }
        if person.has_ended_invitation {
          <span class="badge warning">"Invitation ended"</span>
        } else if person.is_invited {
          <span class="badge">"Invited"</span>
        }
        if person.is_disabled { <span class="badge">"Disabled"</span> }
      </span>
      <small>{person.email}</small>
    </div>
    <span class="row channels">
      for channel in Channel.all if not person.is_disabled {
        <ChannelBox person={person} channel={channel}/>
      }
    </span>
    <PersonMenu person={person}/>
  </li>
}

view ChannelBox(person: Person, channel: Channel) {
  // The tick shows at once, and goes back if it isn't saved.
  live saving = Server.people.set_channel.pending.last_where(call => {
    call.args.id == person.id and call.args.channel == channel
  })

  <label>
    <input
      type="checkbox"
      aria-label="{person.name} edits {channel.label}"
      checked={@saving?.args.is_given else person.channels.has(channel)}
      on.change={Server.people.set_channel(person.id, channel, checked)}
    />
    {channel.label}
  </label>
}

view PersonMenu(person: Person) {
  <menus.Menu class="ghost icon" aria-label="Manage {person.name}" disabled={not person.may_change}>
    view label() { <Icon name={icons.ellipsis}/> }
    for role in Role.all if role != person.role {
      <menus.MenuItem on.click={Server.people.set_role(person.id, role)}>
        "Make {role.name}"
      </menus.MenuItem>
    }
    <menus.MenuItem on.click={Server.people.set_disabled(person.id, not person.is_disabled)}>
      if person.is_disabled { "Enable" } else { "Disable" }
    </menus.MenuItem>
    if person.is_invited {
      <menus.MenuItem on.click={Server.people.withdraw(person.id)}>
        "Withdraw invitation"
      </menus.MenuItem>
    }
  </menus.Menu>
}

view InvitationForm() {
  <form
    class="card"
    on.submit={
      await Server.people.invite(form)
      form.reset()
      toasts.show("The invitation is on its way.", kind: :success)
    }
  >
    <h2>"Invite someone"</h2>
    <Field label="Their name" name="name" required autocomplete="off"/>
    <Field label="Their email" name="email" type="email" required autocomplete="off"/>
    <label>
      "Their role"
      <select name="role">
        for role in Role.all { <option value={role.name}>{role.label}</option> }
      </select>
    </label>
    <small class="muted">"A lead can demote or disable any other lead, including you."</small>
    <button class="primary">"Invite"</button>
  </form>
}

view TimeZoneForm(saved: Str, zones: [Text]) {
  var draft = Draft.of(some(Text(saved)))
  var typed = ""
  live matches =
    zones.map(zone => zone_option(zone)).filter(it => text_search.contains(it.label, @typed))

  <form
    class="card"
    edits={edit @draft}
    key={1}
    on.submit={
      await Server.time_zone.set(form)
      toasts.show("The time zone is saved.", kind: :success)
    }
  >
    <h2>"The team's time zone"</h2>
    <combobox.SelectField
      value={edit @draft}
      aria-label="Time zone"
      saved={zone_option(saved)}
      options={@matches[..min(@matches.size, 50)]}
      on.search={@typed = value}
    />
    <button>"Save time zone"</button>
  </form>
}

fn zone_option(zone: Str) -> combobox.Option {
  combobox.Option { value: zone, label: zone.replace("_", " ") }
}
