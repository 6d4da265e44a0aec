// For telling someone that what they're looking at has changed.

// `value` is what `shown` was before its latest change. It's none until that changes on screen.
pub helper previous<T: Owned + Copy + Equal>(shown: T) {
  var latest = shown
  var earlier: T? = none
  pub live value = @earlier

  task follow {
    restart on shown

    if shown != @latest { (@earlier, @latest) = (some(@latest), shown) }
  }
}
