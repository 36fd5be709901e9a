// The piece's title, its players and what they can do, and tonight's hall.
import icons { Icon }
import widgets/toasts
import ../rules/hall { Extent }
import ../rules/tour { max_players }
import ../state/session
import ./once_button { OnceButton }

pub view Players() {
  limits = session.tour.limits

  <div class="columns">
    <div class="stack" tabindex="-1">
      <NameField
        label="Title of the piece"
        name={session.tour.title}
        on.rename={session.change(tour => tour.title = copy value)}
      />
      for i, name in session.tour.players key i {
        <div class="row" style.align-items="end">
          <NameField
            label="Name of player {i + 1}"
            name={name}
            on.rename={session.change(tour => tour.rename_player(i, value))}
          />
          <OnceButton
            class="ghost icon"
            aria-label="Remove {name}"
            disabled={session.tour.players.size == 1}
            on.press={session.change(tour => tour.remove_player(i))}
          >
            <Icon name={icons.x}/>
          </OnceButton>
        </div>
      }
      <div class="row">
        <button
          disabled={session.tour.players.size == max_players}
          on.click={session.change(tour => tour.add_player())}
        >
          "Add a player"
        </button>
      </div>
    </div>
    <div class="stack">
      <Amount
        label="Walking pace (m/s)"
        hundredths={limits.pace}
        least={10}
        most={500}
        on.set={session.change(tour => tour.limits.pace = value)}
      />
      <Amount
        label="Time to change sticks (s)"
        hundredths={limits.change_ms / 10}
        least={0}
        most={6000}
        on.set={session.change(tour => tour.limits.change_ms = value * 10)}
      />
      <Amount
        label="Reach to an instrument’s center (m)"
        hundredths={limits.reach}
        least={30}
        most={200}
        on.set={session.change(tour => tour.limits.reach = value)}
      />
    </div>
  </div>
}

pub view Halls() {
  hall = session.problem.hall

  <div class="columns">
    <div class="stack" key={session.tour.tonight}>
      <NameField
        label="Name of the hall"
        name={hall.name}
        on.rename={session.change(tour => tour.hall().name = copy value)}
      />
      <div class="fields">
        <Amount
          label="Width (m)"
          hundredths={hall.width}
          least={300}
          most={4000}
          on.set={resize(value, session.problem.hall.depth)}
        />
        <Amount
          label="Depth (m)"
          hundredths={hall.depth}
          least={300}
          most={4000}
          on.set={resize(session.problem.hall.width, value)}
        />
      </div>
      <div class="row">
        <button on.click={session.change(tour => tour.add_hall())}>
          "Add a hall like this one"
        </button>
        <OnceButton
          class="ghost"
          disabled={session.tour.halls.size == 1}
          on.press={session.change(tour => tour.remove_hall())}
        >
          "Remove this hall"
        </OnceButton>
      </div>
    </div>
    <ul class="list" aria-label="Instruments in this hall" tabindex="-1">
      for i, placed in hall.placements key i {
        <li>
          <div>{hall.label(i)}</div>
          if session.tour.can_take_off(i) {
            <OnceButton
              class="ghost small"
              aria-label="Take off {hall.label(i)}"
              on.press={take_off(i)}
            >
              "Take off"
            </OnceButton>
          }
          <button
            class="small"
            aria-label="Duplicate {hall.label(i)}"
            on.click={session.change(tour => tour.hall().set_out(placed.instrument))}
          >
            "Duplicate"
          </button>
        </li>
      }
    </ul>
  </div>
}

// Late news from another tab may have given the instrument something to play.
fn take_off(placement: Size) {
  session.change(tour => if tour.can_take_off(placement) {
    _ = tour.hall().placements.remove(placement)
  })
}

fn resize(width: Extent, depth: Extent) { session.change(tour => tour.hall().resize(width, depth)) }

// A blank name is turned down, and the field goes back to the old one.
view NameField(label: Str, name: Text, on.rename: Text) {
  <label>
    {label} <input value={name} on.change={if not value.is_blank() { on.rename(value.trim()) }}/>
  </label>
}

// A measurement that's typed as a decimal, and kept in hundredths.
view Amount(label: Str, hundredths: Int, least: Int, most: Int, on.set: Int) {
  fn enter(typed: F64) {
    if (typed * 100.0).round().to_int() is some(amount) and least <= amount <= most {
      on.set(amount)
    } else {
      toasts.show(
        "{label} has to be from {(F64(least) / 100.0).to_fixed(1)} to {most / 100}.",
        kind: :error,
      )
    }
  }

  <label>
    {label} <input inputmode="decimal" value={F64(hundredths) / 100.0} on.change={enter(value)}/>
  </label>
}
