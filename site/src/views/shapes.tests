expect rotation(1234) == "rotate(123.4)"
expect polar(300, 100.0).text() == "50.0 -86.6" and polar(2250, 100.0).text() == "-70.7 70.7"
expect arc(300, 900, 100.0) == "M 50.0 -86.6 A 100 100 0 0 1 86.6 50.0"
expect arc(300, 2700, 100.0) == "M 50.0 -86.6 A 100 100 0 1 1 -86.6 -50.0"
