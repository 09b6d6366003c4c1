// Keeps this tab's items and storage in step, and holds the changes that have no room.
import browser
import json { Json }
import ./draft
import ./holding { Holding }
import ./item { Item, item_at }
import ./saved

data News { item: Item, text: Text }
News is Json

var holdings = Map.of(stored_items(), item => (item, Holding(stored_text(item) else item.blank())))

// How often this tab has changed each item.
var changes = Map<Item, Int>()

// How many chances there have been to save what had no room. Whatever saves tries again at each.
pub var chances = 0

// Tells other tabs of the changes that storage won't show them: one that has no room, and one that
// leaves it as it was. They'd otherwise save an earlier change over it.
var other_tabs = BroadcastChannel("changes")

pub live unsaved_items = @holdings.keys().filter(item => @holdings[item].unsaved is not none)

pub fn text_of(item: Item) -> Text { @holdings.get(item)?.text() else item.blank() }

pub fn change(item: Item, text: Str) {
  catch_up(item)
  if text == @holdings[item].stored { announce(item, text) }
  @holdings[item].change(text)
  @changes.get_or_insert(item, 0) += 1
}

pub fn save_all() { @chances += 1 }

// Asks for an item to be saved at each change and each chance, unless another tab has changed it.
pub helper saver(item: Item, on.save) {
  var last_announced = 0

  task save {
    restart on @changes[item], @chances

    catch_up(item)
    text = copy (@holdings[item].unsaved else return)
    on.save()
    if stored_text(item) == text {
      @holdings[item] = Holding(text)
    } else if @last_announced != @changes[item] {
      @last_announced = @changes[item]
      announce(item, text)
    }
  }
}

fn announce(item: Item, text: Str) { @other_tabs.post_message(json.encode(News { item, text })) }

fn stored_items() -> List<Item> { Storage.keys(:local).filter_map(key => item_at(key)) }

fn stored_text(item: Item) -> Text? { item.read(try Storage.get(:local, item.key())) }

pub fn catch_up(item: Item) { see(item, Storage.get(:local, item.key())) }

pub fn catch_up_on_all() {
  for item in Set.of(@holdings.keys() + stored_items()) { catch_up(item) }
  saved.take_in_stars()
}

// If an item is damaged, the tab holds on to the last text that it could read.
fn see(item: Item, under_key: Text?) {
  var holding = @holdings.get(item) else Holding(item.blank())
  before = copy holding.stored
  match under_key {
    none => holding.see_emptied(item.blank())
    some(stored) => if item.read(stored) is some(text) { holding.see(text) }
  }

  @holdings[item] = holding
  if item == :draft and holding.stored != before and holding.unsaved is none { draft.take_in() }
}

task follow_other_tabs {
  window.on_storage(event => {
    item = item_at(event.key else return catch_up_on_all()) else return

    // This change counts even if it has been undone since, as it may be for a tab that was frozen.
    see(item, event.new_value)
    catch_up(item)
    if item == :last_opened { saved.take_in_stars() }
  })

  @other_tabs.on_message(event => {
    news = json.try_decode<News>(event.data?.as_text() else return) else return
    catch_up(news.item)
    if news.item == :draft and @unsaved_items.has(:draft) { draft.take_in() }
    @holdings[news.item].hear(news.text)
    catch_up(news.item)
  })

  // A tab in the back/forward cache doesn't hear of other tabs' saves.
  loop {
    await Window.wait_for(["visibilitychange"])
    catch_up_on_all()
  }
}
