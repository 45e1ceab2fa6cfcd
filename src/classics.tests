import test_tabs { css }
import server/scenarios
import ./account { joined }
import ./main { play }
import ./research { researcher }
import ./viewing { progress_shown }

with scenarios, test_tabs

test "each classic fills in the editor, and can be saved as it is" {
  play(() => {
    rita = researcher("rita")
    tab = rita.open_tab("/")
    for classic in [welfare(), surgery(), redwood()] {
      tab.click("My surveys")
      tab.click("New survey")
      expect tab.value("Title") == ""
      tab.click("Start from a classic")
      tab.click(classic.name)
      tab.click("Save draft")
      expect progress_shown(rita, tab.address().replace("/surveys/", "")).question
        == classic.question
    }
  })
}

test "a classic doesn't replace a wording without asking" {
  play(() => {
    tab = researcher("rita").open_tab("/research/new")
    tab.type("Wording A", "My own idea")
    tab.click("Start from a classic")
    tab.click("A loaded label")
    tab.click("Cancel")
    expect tab.value("Wording A") == "My own idea"
  })
}

test "a classic doesn't replace a title and choices without asking" {
  play(() => {
    tab = researcher("rita").open_tab("/research/new")
    tab.type("Title", "Speeches")
    tab.type("Choice 1", "Yes")
    tab.click("Start from a classic")
    tab.click("A loaded label")
    expect tab.is_visible("Replace what's in the form?")
    tab.click("Replace it")
    expect tab.value("Title") == "Public spending"
  })
}

test "a participant gets neither the classics nor the editor" {
  play(() => {
    ann = joined("ann")
    expect ann.send(Server.classics.list()) fails e and e.kind is :forbidden
    expect ann.open_tab("/research/new").has_text(css("h1"), "Only researchers can write surveys.")
  })
}
