// Takes card artwork a row at a time, and gives back the rows of front and back print sheets.
