// Lemmas for the claims about several trains.
part of sharing

proof fn bins_never_help(route: [Stop], classes: [Class]) {
  claim every class in classes {
    every load: List<Pickup> {
      if train.is_safe(route, class, load) { train.is_safe(route, class, []) }
    }
  }
}

proof fn any_bin_is_better(empty: [Pickup]) {
  require every pickup in empty { pickup.collect == 0 }
  claim every load: List<Pickup> {
    if load.size == empty.size and not loading.is_better(load, empty) {
      every pickup in load { pickup.collect == 0 }
    }
  }
}
