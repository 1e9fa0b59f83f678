
398766137 20544 27 3 4724
