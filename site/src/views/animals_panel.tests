import test_tabs { css, open_tab }
import ../page_steps { enter, ways_in }

with test_tabs

test "a species is excluded only while both its adults and its young are" {
  tab = open_tab("/")
  tab.click("Animals")
  enter(tab, "Squeeze, young rat", "14")
  expect tab.texts(css(".for-rat .badge")) == ["Excluded"]
  enter(tab, "Reach, adult rat", "50")
  expect tab.texts(css(".for-rat .badge")) == ["Get in"]
  expect tab.texts(css(".sentence"))
    == ["Climbs the fence to 190 cm", "Pulls itself onto the hood's lip"]
  expect tab.texts(css(".gauge")) == ["190 of 900 cm climbed", "50 of 50 cm reach"]
}

test "each field shows its own ability" {
  tab = open_tab("/")
  tab.click("Animals")
  tab.click(css("button", text: "Rabbits"))
  shown = Ability.all.map(ability => tab.value("{ability.label}, young rabbit"))
  expect shown == ["45", "80", "25", "10", "30", "20", "35"]
}

test "beside each species' reach, the page says to count a lunge in it" {
  tab = open_tab("/")
  tab.click("Animals")
  for species in Species.all {
    tab.click(css("button", text: species.plural))
    row = css("tr:has([aria-label='Reach, adult {species.name}'])")
    expect tab.has_text(row, "Count a lunge in it.")
  }
}

test "an entry that's left by choosing another species goes to the first" {
  tab = open_tab("/")
  tab.click("Animals")
  tab.type("Tunnel, adult rat", "50")
  tab.click(css("button", text: "Cats"))
  expect tab.value("Tunnel, adult cat") == "10"
  expect ways_in(tab) == "Under Through Over - Under -"
}

test "a blank or a negative limit doesn't exclude an animal" {
  tab = open_tab("/")
  tab.click("Animals")
  enter(tab, "Squeeze, young rat", each("", "-5", "12.5"))
  tab.focus("Dig, young rat")
  expect tab.value("Squeeze, young rat") == "12" and ways_in(tab) == "- Through Over - Under -"
}

test "restoring one species leaves the others as they were entered" {
  tab = open_tab("/")
  tab.click("Animals")
  enter(tab, "Squeeze, young rat", "14")
  tab.click(css("button", text: "Cats"))
  enter(tab, "Jump up, adult cat", "100")
  expect ways_in(tab) == "- - - - Under -"
  tab.click("Restore the starting figures")
  expect ways_in(tab) == "- - Over - Under -"
}
