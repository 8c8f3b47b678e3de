import json
import test_tabs { BrowserTab, becomes_true, css }
import ./helpers { good_for, miss, open_game, pass, vault_well }
import ./rules/contest { Attempt }
import ./rules/technique { Technique }
import ./words { meters }

with test_tabs

test "the record, the gear, the ghost and the contest outlast a reload" {
  set_time_limit(3m)
  tab = open_game()
  expect tab.count(css("#record")) == 0
  tab.type("Grip", "400")
  tab.click("Pass to 3.40 m")
  vault_well(tab)
  expect tab.has_text(css(".summary"), "a new best!")
  reach = meters(good_for(tab))

  tab.reload()
  expect tab.texts(css("#record")) == ["3.40 m"] and tab.texts(css("#score")) == ["3.40 m"]
  expect tab.value("Grip") == "400" and tab.is_visible("Vault 3.70 m")
  miss(tab)
  expect tab.has_text(css(".summary"), "The ghost is your {reach}.")
}

test "a high vault that misses sets no record" {
  set_time_limit(3m)
  tab = open_game()
  tab.type("Grip", "400")
  pass(tab, times: 12)
  vault_well(tab)
  expect tab.texts(css(".note h2")) == ["Missed 4.95 m"] and 400 <= good_for(tab) < 500
  expect tab.count(css("#record")) == 0 and not tab.has_text(css(".summary"), "a new best!")
}

test "the game goes on when what was saved is damaged, and nothing more can be" {
  set_time_limit(2m)
  tab = open_game()
  tab.store(:local, "vault-records", "\{nonsense")
  tab.store(:local, "vault-gear", `{"pole":"oak","grip":9000}`)
  tab.reload()
  tab.set_storage_full(true)
  expect tab.value("Grip") == "380"
  tab.type("Grip", "400")
  vault_well(tab)
  expect tab.value("Grip") == "400" and tab.texts(css("#score")) == ["3.10 m"]
}

test "a saved vault that's lower than the coach's isn't the ghost" {
  set_time_limit(3m)
  tab = open_game()
  vault_well(tab)
  tab.reload()
  expect tab.texts(css("#record")) == ["3.10 m"]
  miss(tab)
  expect tab.has_text(css(".summary"), "The ghost is the coach's 4.29 m.")
}

test "a best that's set in one tab is the ghost in another that's already open" {
  set_time_limit(3m)
  (first, second) = (open_game(), open_game())
  first.type("Grip", "400")
  second.type("Grip", "390")

  // The tab that isn't being played is hidden, and so draws nothing.
  second.hide()
  vault_well(first)
  first.hide()
  second.show()
  vault_well(second)
  expect 429 < good_for(second) < good_for(first)
  expect second.texts(css(".summary"))
    == ["Good for {meters(good_for(second))}. The ghost is your {meters(good_for(first))}."]
}

test "a saved best that claims more than it replays to doesn't keep a new one from being saved" {
  set_time_limit(3m)
  played = Performance.of(technique.perform(Technique {}, Gear { grip: 400 }, 310))
  inflated = Performance { ..played, attempt: Attempt { bar: 310, reached: 540 } }
  tab = open_game()
  tab.store(:local, "vault-records", json.encode(Records { highest_bar: 310, best: inflated }))
  tab.reload()
  tab.type("Grip", "400")
  vault_well(tab)
  expect tab.has_text(css(".summary"), "a new best! The ghost is your 4.50 m.")
  reach = meters(good_for(tab))

  tab.reload()
  miss(tab)
  expect tab.has_text(css(".summary"), "The ghost is your {reach}.")
}

// Saves a perfect vault on this gear, as a tab of a version that measured it as `reached` would.
fn save_from_another_version(tab: BrowserTab, gear: Gear, reached: Int) {
  played = Performance.of(technique.perform(Technique {}, gear, 310))
  saved = Performance { ..played, attempt: Attempt { bar: 310, reached } }
  tab.store(:local, "vault-records", json.encode(Records { highest_bar: 310, best: saved }))
}

test "a new best is kept, though an older tab has just saved a lower one with a higher figure" {
  set_time_limit(3m)
  tab = open_game()
  save_from_another_version(tab, Gear { grip: 400 }, 480)
  tab.type("Grip", "400")
  vault_well(tab)
  expect tab.has_text(css(".summary"), "a new best! The ghost is your 4.50 m.")
  reach = meters(good_for(tab))

  tab.reload()
  miss(tab)
  expect tab.has_text(css(".summary"), "The ghost is your {reach}.")
}

test "the ghost and the saved best go by what a vault replays to, whatever figure came with it" {
  set_time_limit(3m)
  (gear, real) = each((Gear { grip: 400 }, 450), (Gear { pole: :oak, grip: 450 }, 513))
  tab = open_game()
  save_from_another_version(tab, gear, each(320, 540))
  tab.type("Grip", "400")
  vault_well(tab)
  expect tab.has_text(css(".summary"), "The ghost is your {meters(real)}.")

  kept = json.decode<Records>(tab.stored(:local, "vault-records") else "").best
  expect kept.map(vault => Int(vault.repeat().splits.reached)) == max(good_for(tab), real)
}

test "a best that's saved between her verdict and her landing is the ghost from the next vault on" {
  set_time_limit(2m)
  tab = open_game()
  tab.click("Vault 3.10 m")
  helpers.vault_by_keys(tab)
  expect becomes_true(2s, () => helpers.prompt(tab) == "Cleared!")
  save_from_another_version(tab, Gear { pole: :oak, grip: 450 }, 513)
  helpers.await_replay(tab)
  expect tab.has_text(css(".summary"), "The ghost is the coach's 4.29 m.")
  miss(tab)
  expect tab.has_text(css(".summary"), "The ghost is your 5.13 m.")
}

test "a best from another tab is the ghost in practice, which saves nothing over it" {
  set_time_limit(2m)
  tab = helpers.open_practice(Gear { grip: 400 })
  tab.click("Vault 4.00 m")
  save_from_another_version(tab, Gear { grip: 400 }, 450)
  theirs = tab.stored(:local, "vault-records")
  helpers.vault_by_keys(tab)
  helpers.await_replay(tab)
  expect good_for(tab) > 450 and tab.has_text(css(".summary"), "m. The ghost is your 4.50 m.")
  expect tab.stored(:local, "vault-records") == theirs
}
