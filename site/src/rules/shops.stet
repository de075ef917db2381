// All that the bookseller has entered.
import json { Json }
import ./books { Book }
import ./regulars { Card }

pub data Shop is Json { name: Text, books: List<Book>, cards: List<Card> }
