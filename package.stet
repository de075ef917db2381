stet 56 sha384:658c0ceddce032c2ec93ad0d6c2df790ca35b82e3f3ce2910de0543e517042ed50e513aa28f6096ac7d51be6bb79e9c1

// The sites that the page may load from or send to. It checks each address against this as it runs (stet doc NEEDS, Pages).
limits site
  may connect to self

  // The cards are for the bookseller. Every other screen gets only the counts that display offers.
  only site/src/desk/, site/src/display may use site/src/store.stet

  // Changing or losing an entry mustn't lose a customer's rejection of it.
  only site/src/desk/book_changes may use site/src/store.put_book, site/src/store.remove_book
  only site/src/desk/book_changes may use site/src/store.merge_books, site/src/store.take_back

  // A question at the desk has to end with the lock, which confirming sees to.
  only site/src/desk/confirming, site/src/customer/ may use widgets/dialog.confirm

  // Only choosing a code at an open desk gets round the wait that wrong codes bring.
  only site/src/desk/founding may use site/src/desk/lock.keep_open
  only site/src/desk/founding may use site/src/desk/lock.forget_guesses

  // The screens get suggestions and paths from offers, which always applies the visit's rejections.
  only site/src/rules/visit/offers may use site/src/rules/visit/suggestions.suggest
  only site/src/rules/visit/offers may use site/src/rules/visit/paths.find_paths

ui site/
