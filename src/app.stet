// The state of the interface, and what the user can do to it. This module uses no ports.
import ./figures { Figures }

pub data App { figures: Frozen<Figures>, cursor: Size = 0 }

pub fn App.new(take figures: Figures) -> App { App { figures: Frozen.of(figures) } }
