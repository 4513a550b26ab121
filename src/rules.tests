test classify {
  100, 5s, 150, 100, 5s     => :calm
  101, 0s, 150, 100, 5s     => :breezy
  149, 0s, 150, 100, 5s     => :breezy
  150, 5s, 150, 100, 5s     => :unsafe(:wind)
  0, 5001ms, 150, 100, 5s   => :unsafe(:stale)
  200, 5001ms, 150, 100, 5s => :unsafe(:stale)
}

test advance {
  :stopped, 0, [:calm, :calm], 2          => (:stopped, 1)
  :stopped, 1, [:calm, :calm], 2          => (:open, 2)
  :stopped, 1, [:calm, :breezy], 2        => (:stopped, 0)
  :open, 2, [:calm], 2                    => (:open, 3)
  :open, 2, [:breezy, :calm], 2           => (:open, 0)
  :open, 2, [:calm, :unsafe(:timeout)], 2 => (:stopped, 0)
}

const bare = Rating { stop: 150, calm: 100, need: 1 }

test assess {
  :answered(10, 0s), bare, 5s     => :calm
  :answered(120, 0s), bare, 5s    => :breezy
  :answered(200, 0s), bare, 5s    => :unsafe(:wind)
  :answered(10, 5001ms), bare, 5s => :unsafe(:stale)
  :failed, bare, 5s               => :unsafe(:failed)
  :timeout, bare, 5s              => :unsafe(:timeout)
}
