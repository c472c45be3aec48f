// Who is at a pond, and the ways in and out.
import avatar { Avatar }
import browser { window }
import icons { Icon }
import router
import widgets/dialog
import widgets/toasts
import ../../share/isolation { isolated }
import ../../share/seats
import ../../src/hosting
import ../../src/invitations
import ../../src/ponds { Person, PondView }

// Whether the person who is looking is in a round or a match that hasn't ended.
pub fn are_you_playing(pond: PondView) -> Bool {
  pond.people.any(person => person.is_you and person.is_playing)
}

pub view People(pond: PondView) {
  <section class="card stack">
    <h2>"At the pond " <small class="muted">"{pond.people.size} of {seats.most}"</small></h2>
    <ul class="list people" tabindex="-1">
      for person in pond.people { <PersonRow pond={pond} person={person}/> }
    </ul>
    if pond.is_host
        and pond.people.size < seats.most
        and pond.people.all(it => it.id != seats.frog_id) {
      <div class="row">
        <button on.click={await Server.hosting.set_frog(pond.id, true)}>"Invite the frog"</button>
        <small class="muted">"It's a computer player."</small>
      </div>
    }
  </section>
}

pub fn confirm_removal(pond_id: Text, person_id: Text, name: Text) {
  detail = "The pond's link will be replaced, so that they can't use it to come back."
  if await dialog.confirm(
    "Remove {isolated(name)}?",
    detail: detail,
    accept: "Remove",
    is_destructive: true,
  ) {
    await Server.invitations.remove(pond_id, person_id)
  }
}

view PersonRow(pond: PondView, person: Person) {
  fn remove() {
    if person.id == seats.frog_id {
      await Server.hosting.set_frog(pond.id, false)
    } else {
      await confirm_removal(pond.id, person.id, person.name)
    }
  }

  <li>
    <Avatar name={person.name}/>
    <div class="name">
      {isolated(person.name)}
      if person.is_you { <span class="muted">" (you)"</span> }
    </div>
    if person.is_host {
      <span class="badge">"Host"</span>
    } else if pond.is_host and not person.is_playing {
      <button
        class="ghost small"
        aria-label="Remove {isolated(person.name)}"
        on.click={await remove()}
      >
        "Remove"
      </button>
    }
  </li>
}

pub view InvitationLink(pond: PondView) {
  var origin = ""
  live link = "{@origin}/join/{pond.invitation_code}"

  // The server draws this screen first, and only the browser knows the site's address.
  task find_origin { @origin = window.origin }

  fn copy_link() {
    if await Clipboard.write(@link) {
      toasts.show("The link has been copied.", kind: :success)
    } else {
      toasts.show("The link couldn't be copied. Select it and copy it by hand.", kind: :warning)
    }
  }

  fn replace_link() {
    detail = "The old one will stop working. Everyone who has joined stays."
    if await dialog.confirm("Replace the link?", detail: detail, accept: "Replace it") {
      await Server.invitations.replace_link(pond.id)
    }
  }

  <section class="card stack">
    <h2>"Invite friends"</h2>
    <div class="row">
      <input readonly aria-label="Invitation link" value={@link}/>
      <button on.click={await copy_link()}><Icon name={icons.link}/>"Copy link"</button>
      if pond.is_host {
        <button class="ghost" on.click={await replace_link()}>"Replace link"</button>
      }
    </div>
  </section>
}

pub view LeaveButton(pond: PondView) {
  fn leave() {
    detail = if pond.people.all(person => person.is_you or person.id == seats.frog_id) {
      "Nobody else is here, so the pond will close for good."
    } else if are_you_playing(pond) and pond.match_in_play is not none {
      "You'll be out of this match for good, even if you come back."
    } else if are_you_playing(pond) {
      "You'll give up this round. Your petals will stay where they are."
    } else {
      "You'll need its link to come back."
    }

    if await dialog.confirm(
      "Leave {isolated(pond.name)}?",
      detail: detail,
      accept: "Leave",
      is_destructive: true,
    ) {
      await Server.invitations.leave(pond.id)
      router.replace("/")
    }
  }

  <button class="ghost small" on.click={await leave()}>
    <Icon name={icons.log_out}/>
    "Leave this pond"
  </button>
}
