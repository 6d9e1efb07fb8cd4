// What has been found in a room, with the controls to adjust each line.
import icons { Icon }
import widgets/menus
import ./crew
import ./drawings { Picture }
import ./item { Fullness, Item, max_count }
import ./jump { Jump }
import ./packing { Service }
import ./room { Room }
import ./survey
import ./tally
import ./wording

pub view ItemList(room: Room) {
  total = tally.of_room(survey.job, room)

  <section id="room-list" class="found-here card" tabindex="-1" aria-label="In this room">
    <header>
      <h3 class="eyebrow">"In this room"</h3>
      <small class="muted">
        "{wording.volume(total.cubic_feet)} · {wording.weight(total.pounds)} · {wording.cartons(total.cartons)}"
      </small>
    </header>
    <WhoPacks room={room}/>
    if room.items.is_empty() {
      <p class="nothing muted">
        <Picture article={:stock(:odds_and_ends)}/>
        "Nothing yet. What you tap is listed here, where you can mark what stays behind."
      </p>
    }
    <ul>
      // The latest comes first, where it's in sight.
      for item in room.items.reversed() { <Line item={item} room={room}/> }
    </ul>
    <Jump to="catalog" label="Back to the tiles" is_down={false}/>
  </section>
}

view WhoPacks(room: Room) {
  <label class="who-packs">
    "The crew packs"
    <select
      aria-label="In this room the crew packs"
      value={room.crew_packs}
      on.change={survey.change_room(room.id, it => it.crew_packs = value)}
    >
      <option value="">"Same as the home ({survey.job.crew_packs.label})"</option>
      for choice in Service.all { <option value={choice.name}>{choice.label}</option> }
    </select>
  </label>
}

view Line(item: Item, room: Room) {
  name = item.article.name()
  movers = crew.needed_for(item.article.pounds())

  <li class.stays={item.moving() == 0}>
    <span class="thumbnail"><Picture article={item.article}/></span>
    <div class="about">
      <b>{name}</b>
      if movers > crew.smallest {
        <span class="badge warning if-moving">"Needs {movers} movers"</span>
      }
    </div>
    <div class="stepper">
      <button
        class="icon"
        aria-label="One fewer {name}"
        on.click={survey.change_room(room.id, it => it.remove_one(item.id))}
      >
        <Icon name={icons.minus}/>
      </button>
      <b>{item.count}</b>
      <button
        class="icon"
        aria-label="One more {name}"
        disabled={item.count == max_count}
        on.click={survey.change_item(room.id, item.id, it => it.add_one())}
      >
        <Icon name={icons.plus}/>
      </button>
    </div>
    <small class="figures muted">{describe(item, room)}</small>
    <div class="options">
      <Staying item={item} room_id={room.id}/>
      <div class="handling if-moving"><Handling item={item} room_id={room.id}/></div>
      <MoreMenu item={item} room_id={room.id}/>
    </div>
  </li>
}

fn describe(item: Item, room: Room) -> Text {
  if item.moving() == 0 { return "Not in the estimate" }
  load = tally.of_item(item, tally.conditions_in(survey.job, room))
  bulk = "{wording.volume(load.cubic_feet)} · {wording.weight(load.pounds)}"
  if load.cartons == 0 {
    bulk
  } else {
    "{bulk} · {wording.cartons_of(load.cartons, item.carton())}"
  }
}

view Staying(item: Item, room_id: Int) {
  name = item.article.name()

  if item.count == 1 {
    <label class="staying toggle">
      <input
        type="checkbox"
        aria-label="{name} stays behind"
        checked={item.staying == 1}
        on.change={survey.change_item(
          room_id,
          item.id,
          it => it.leave_behind(if checked { 1 } else { 0 }),
        )}
      />
      "Stays behind"
    </label>
  } else {
    <select
      class="staying"
      aria-label="{name} stays behind"
      value={item.staying}
      on.change={survey.change_item(room_id, item.id, it => it.leave_behind(value))}
    >
      <option value="0">"All go"</option>
      <option value="1">"1 stays"</option>
      for staying in 2..=item.count {
        <option value="{staying}">
          if staying == item.count { "All stay" } else { "{staying} stay" }
        </option>
      }
    </select>
  }
}

view Handling(item: Item, room_id: Int) {
  name = item.article.name()

  if item.article.contents() != :nothing {
    <select
      aria-label="How full is {name}"
      value={item.fullness}
      on.change={survey.change_item(room_id, item.id, it => it.fullness = value)}
    >
      for choice in Fullness.all if choice != :empty or not item.article.is_loose() {
        <option value={choice.name}>{choice.label}</option>
      }
    </select>
  }
  if item.article.teardown() != :solid {
    <label class="toggle">
      <input
        type="checkbox"
        aria-label="Take apart {name}"
        checked={item.is_taken_apart}
        on.change={survey.change_item(room_id, item.id, it => it.is_taken_apart = checked)}
      />
      "Take apart"
    </label>
  }
}

view MoreMenu(item: Item, room_id: Int) {
  <menus.Menu class="ghost icon small more" aria-label="More for {item.article.name()}">
    view label() { <Icon name={icons.ellipsis}/> }
    for other in survey.job.rooms if other.id != room_id {
      <menus.MenuItem
        on.click={survey.change_job(job => job.move_item(item.id, room_id, other.id))}
      >
        "Move to {other.name}"
      </menus.MenuItem>
    }
    <menus.MenuItem
      class="danger"
      on.click={survey.change_room(room_id, it => it.items.retain(other => other.id != item.id))}
    >
      "Remove from the list"
    </menus.MenuItem>
  </menus.Menu>
}
