contents: 50% cotton, 50% acrylic
stitches per inch: 5
