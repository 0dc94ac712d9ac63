INV-101 Ada's Bakery
INV-102 Birch Cycles
INV-103 Corner Books
INV-104 Delta Flowers
