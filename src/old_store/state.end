
3130225763 8613 15 2 4822
