// The shop as this browser keeps it.
import storage
import ./sample/sample

live saved = storage.slot("shop", sample.shop)

pub live shop = @saved.value
