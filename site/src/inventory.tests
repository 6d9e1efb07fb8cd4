import test_tabs { BrowserTab, css, open_tab }
import ./steps { add_shelves, download_inventory, tap }

with test_tabs

fn open_quote() -> BrowserTab {
  tab = open_tab("/")
  tap(tab, ["Sofa", "Bookcase", "Bookcase", "Bookcase"])
  tab.click("Sofa stays behind")
  tab.type("Bookcase stays behind", "1 stays")
  tab.click("Go to Bedroom")
  tap(tab, ["Armoire", "Shelf of books"])
  tab.click("Quote")
  tab
}

test "the inventory lists what goes, what stays and the cartons of each size" {
  tab = open_quote()
  expect tab.texts(css(".inventory li span")) == ["Bookcase × 2", "Armoire", "Shelf of books"]
  expect tab.texts(css(".inventory li small"))
    == ["12 book cartons", "2 wardrobe cartons, taken apart", "1 book carton"]
  expect tab.texts(css(".left-behind")) == ["Stays behind: Sofa, Bookcase"]
  expect tab.texts(css(".cartons li")) == ["13 book", "2 wardrobe"]
}

test "the download has every line" {
  tab = open_quote()
  expect download_inventory(tab)[1..] == [
    "Living room,Sofa,0,1,0,0,0,",
    "Living room,Bookcase,2,1,12,64,640,Crew",
    "Bedroom,Armoire,1,0,2,71,310,Crew",
    "Bedroom,Shelf of books,1,0,1,2,40,Crew",
  ]
}

test "the trucks, the quote and the download all have a line's shared cartons" {
  tab = open_tab("/")
  add_shelves(tab, 10, "Half full")
  tab.click("Truck & crew")
  expect tab.count(css(".truck-small .cargo rect")) == 5
  tab.click("Quote")
  expect tab.texts(css(".charges td"))[..4] == ["Living room", "10 cu ft", "200 lb", "5"]
  expect tab.texts(css(".cartons li")) == ["5 book"]
  expect tab.texts(css(".inventory li small")) == ["5 book cartons"]
  expect download_inventory(tab)[1..] == ["Living room,Shelf of books,10,0,5,10,200,Crew"]
}
