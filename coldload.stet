// Restarts waiting consumers in waves after an outage.

pub module

import ./listing

pub type Load = listing.Load
pub type Consumer = listing.Consumer
pub type ListError = listing.ListError
