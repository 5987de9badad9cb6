// Lemmas for the claims about several trains.
part of choose_trains

proof fn any_bin_is_better(empty: [Pickup]) {
  require every pickup in empty { pickup.collect == 0 }
  claim every load: List<Pickup> {
    if load.size == empty.size and not loading.is_better(load, empty) {
      every pickup in load { pickup.collect == 0 }
    }
  }
}
