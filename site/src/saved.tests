import test_tabs { css }
import ./helpers { miss, open_game, vault_well }

with test_tabs

test "the record, the gear and the ghost outlast a reload, and the contest doesn't" {
  set_time_limit(3m)
  tab = open_game()
  expect tab.count(css("#record")) == 0
  tab.type("Grip", "400")
  tab.click("Pass to 3.40 m")
  vault_well(tab)
  expect tab.has_text(css(".summary"), "a new best!")
  reach = tab.texts(css(".summary"))[0]["Good for ".size..][.."4.00 m".size]

  tab.reload()
  expect tab.texts(css("#record")) == ["3.40 m"] and tab.texts(css("#score")) == ["–"]
  expect tab.value("Grip") == "400" and tab.is_visible("Vault 3.10 m")
  miss(tab)
  expect tab.has_text(css(".summary"), "The ghost is your {reach}.")
}

test "a high vault that misses sets no record" {
  set_time_limit(3m)
  tab = open_game()
  tab.type("Grip", "400")
  for _ in 0..12 { tab.click(css(".scorecard button")) }
  vault_well(tab)
  expect tab.texts(css(".note h2")) == ["Missed 4.95 m"]
    and tab.has_text(css(".summary"), "Good for 4.")
  expect tab.count(css("#record")) == 0 and not tab.has_text(css(".summary"), "a new best!")
}

test "the game goes on when what was saved is damaged, and nothing more can be" {
  set_time_limit(2m)
  tab = open_game()
  tab.store(:local, "vault-records", "\{nonsense")
  tab.store(:local, "vault-gear", `{"pole":"oak","grip":9000}`)
  tab.reload()
  tab.set_storage_full(true)
  expect tab.value("Grip") == "380"
  tab.type("Grip", "400")
  vault_well(tab)
  expect tab.value("Grip") == "400" and tab.texts(css("#score")) == ["3.10 m"]
}

test "a saved vault that's lower than the coach's isn't the ghost" {
  set_time_limit(3m)
  tab = open_game()
  vault_well(tab)
  tab.reload()
  expect tab.texts(css("#record")) == ["3.10 m"]
  miss(tab)
  expect tab.has_text(css(".summary"), "The ghost is the coach's 4.29 m.")
}
