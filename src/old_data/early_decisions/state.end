
768423659 18132 14 4 13959
