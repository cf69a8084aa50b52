# nested

A Stet package that packs classifications, such as place, industry and age, into one 64-bit key, so that every level of subtotal is reached by masking off digits.
