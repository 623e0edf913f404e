XõıkÀlN¨aû³3ñ™M“ëÉ¯v~+eÜÆl–›²+